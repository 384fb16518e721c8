// What the tests in this folder share, to run the command and to read what it wrote.
import server/scenarios { CommandResult, read_file, run_command }
import ../complex { Complex }

pub const gap_warning = "warning: R is over 1000 ohm, so this answer depends on the feed gap."

// Checks that `options` add a blank line and the expected summary to what `arguments` print, and
// change nothing else. `saving` is an option that saves a file, which mustn't change the output.
pub fn check_summary(
  arguments: Str,
  options: Str,
  exit_code: u8,
  expected: Str,
  saving: Str? = none,
) {
  plain = run_command(arguments)
  expect plain.exit_code == exit_code
  summarized = CommandResult { exit_code, stdout: "{plain.stdout}\n{expected}" }
  expect run_command("{options} {arguments}") == summarized
  if saving is some(option) {
    expect run_command("{option} {options} {arguments}") == summarized
  }
}

// Returns the ohms that a reason allows X, if it gives them apart from the tolerance.
pub fn read_allowance(reason: Str, tolerance: Str) -> Str? {
  rest = try reason.strip_prefix("  R stayed within {tolerance}, and X within ")
  rest.strip_suffix(" ohm, over the last 3 rounds.")
}

// Says that `word` is `number`, rounded to that many significant digits.
pub fn shows(word: Str, number: F64, digits: Int) -> Bool {
  word.to_float() is some(shown)
    and (shown - number).abs() <= number.abs() * 5.001 / 10.0.powi(digits)
}

// Reads a line as the user's tools do, and returns its frequency and line (1 + S) / (1 - S).
pub fn read_point(text: Str, line: F64) -> (Text, Complex) {
  [megahertz, real, imaginary] = text.cut('!').0.trim_end().split(' ').list() else {
    panic("it has three numbers: {text}")
  }

  (some(re), some(im)) = (real.to_float(), imaginary.to_float()) else panic("it has an S: {text}")
  (megahertz, Complex { re: 1 + re, im } / Complex { re: 1 - re, im: -im } * line)
}

// Returns what follows the three numbers on each of a file's lines.
pub fn read_labels(file: Str) -> List<Text> {
  saved = read_file(file) else panic("it was saved")
  saved.lines()[2..].map(line => "{line[line.find_bytes(" !") else line.size..]}")
}
