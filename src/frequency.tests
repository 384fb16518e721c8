fn floats(text: Str) -> List<F64> { read(text).map(frequency => F64(frequency.megahertz)) }

expect floats("0.1:0.3:0.1") == [0.1, 0.2, 0.3]
expect floats("0.1:0.29999999999999999999:0.1") == [0.1, 0.2]
expect floats("0.31:0.335:0.02") == [0.31, 0.33]
expect floats("7:7.0:1") == [7.0]
expect floats("1e-20:1e20:1e20") == [1e-20]
expect floats("1e-20:1e20:5e19") == [1e-20, 5e19]
expect floats("1:10000.999:1").size == 10_000

test "a bad range is refused with its text and its problem" {
  (text, problem) = each(
    (":", RangeProblem.not_three_numbers),
    ("1:2", :not_three_numbers),
    ("1:2:", :not_three_numbers),
    ("1:2:1:", :not_three_numbers),
    ("1:2:1:1", :not_three_numbers),
    ("1:x:1", :not_three_numbers),
    ("0:2:1", :not_three_numbers),
    ("1:1:0", :not_three_numbers),
    ("2:1:-1", :not_three_numbers),
    ("1:2:2e20", :not_three_numbers),
    ("1:2e20:1e20", :not_three_numbers),
    ("2:1:1", :backward),
    ("1.00000000000000000001:1:1", :backward),
    ("1:10001:1", :too_many),
    ("1e-20:1e20:1e-20", :too_many),
  )
  expect read(text) fails :bad_range(quoted, found) and quoted == text and found == problem
}

type Digits = Int where 1 <= it <= 1_000_000_000_000_000_000
type Count = Int where 1 <= it <= 8
type Exponent = Int where -20 <= it <= 1

test "a range gives the floats that typing its decimals would" (
  from: Digits,
  step: Digits,
  count: Count,
  exponent: Exponent,
) {
  last = from + (count - 1) * step
  to = each(last, last + step - 1)
  expect floats("{from}e{exponent}:{to}e{exponent}:{step}e{exponent}")
    == List.filled_by(count, i => "{from + i * step}e{exponent}".to_float() else panic("a number"))
}

test "exactly 2% above is close, and any more isn't" (digits: Digits, exponent: Exponent) {
  lower = read("{digits}e{exponent}")[0]
  hundredths = i128(digits) * 102
  expect lower.is_close_to(read("{hundredths}e{exponent - 2}")[0])
  expect not lower.is_close_to(read("{hundredths}.00000000000000000001e{exponent - 2}")[0])
}
