import ./complex { Complex }

fn settles(tolerance: Tolerance, rounds: [(F64, F64)]) -> Bool {
  tolerance.has_settled(rounds.map(((re, im)) => Complex { re, im }))
}

test "a tolerance needs a positive number and a unit" {
  expect Tolerance.read("2%") == :percent(2)
  expect Tolerance.read("1e-3ohm") == :ohms(0.001)
  expect Tolerance.read(each("", "2", "%", "0%", "-1%", "NaN%", "infohm", "2 ohm", "2%%")) is none
}

test "fewer than three rounds never settle" {
  expect not settles(:percent(50), List.filled(each(0..3), (73.0, 42.0)))
}

test "only the last three rounds count, and all of them do" {
  expect settles(:ohms(1), [(9, 9), (73, 42), (73.5, 42.5), (74, 43)])
  expect not settles(:ohms(1), [(70, 42), (73, 42), (73, 42)])
  expect not settles(:ohms(1), [(73, 42), (70, 42), (73, 42)])
  expect not settles(:ohms(1), [(73, 42), (73.75, 42), (74.5, 42)])
}

test "each part has to settle, even beside a far larger one" {
  expect not settles(:percent(1), [(0.020, -9000), (0.021, -9000), (0.022, -9000)])
  expect not settles(:percent(1), [(0.02, -9200), (0.02, -9100), (0.02, -9000)])
  expect settles(:percent(1), [(0.02, -9020), (0.02, -9010), (0.02, -9000)])
}

test "a reactance near zero can settle, but isn't let off" {
  tolerance = each(Tolerance.percent(1), Tolerance.ohms(0.7))
  expect settles(tolerance, [(70, -0.3), (70, 0.1), (70, 0)])
  expect settles(tolerance, [(70, 0), (70, 0), (70, 0)])
  expect not settles(tolerance, [(70, -2), (70, -1), (70, 0)])
  expect not settles(tolerance, [(70, 0.5), (70, 0.5), (70, -0.5)])
}

test "a reactance that's under its floor may move by a share of the floor" {
  sign = each(-1.0, 1.0)
  expect settles(:percent(1), [(70, sign * 6.5), (70, sign * 6.5), (70, sign * 7)])
  expect settles(:percent(1), [(70, sign * 7), (70, sign * 7), (70, sign * 7.1)])
  expect settles(:percent(1), [(70, sign * 7.05), (70, sign * 7.05), (70, sign * 7.1)])
}

test "a percentage for the reactance is of the larger of itself and the floor" {
  (resistance, floor) = each(
    (0.02, 0.02),
    (70.0, 70.0),
    (99.0, 99.0),
    (100.0, 100.0),
    (101.0, 100.0),
    (990.0, 100.0),
    (1000.0, 100.0),
    (1010.0, 101.0),
    (5000.0, 500.0),
  )
  floors = each(0.0, 0.1, 0.99, 1.0, 1.01, 30.0)
  reactance = each(-1.0, 1.0) * floors * floor
  allowed = each(-0.02, 0.02) * floor * max(floors, 1.0)
  latest = (resistance, reactance)
  expect settles(:percent(2), [(resistance, reactance + 0.999 * allowed), latest, latest])
  expect not settles(:percent(2), [(resistance, reactance + 1.001 * allowed), latest, latest])
  expect is_reactance_under_floor(Complex { re: resistance, im: reactance }) == (floors < 1)
}

test "the floor is that of the latest round" {
  expect settles(:percent(10), [(73, 7.9), (73, 7.9), (80, 0)])
  expect not settles(:percent(10), [(87, 8.1), (87, 8.1), (80, 0)])
}

test "a change that settles at one reactance settles at every one that's farther from zero" {
  resistance = each(3.0, 70.0, 100.0, 400.0, 1000.0, 2500.0)
  (sign, change) = (each(-1.0, 1.0), each(0.03125, 0.25, 1.0, 1.5, 4.0, 16.0))
  var has_passed = false
  for ohms in 0..=3000 {
    latest = (resistance, sign * F64(ohms))
    passes = settles(:percent(2), [(resistance, latest.1 - change), latest, latest])
    expect passes or not has_passed
    has_passed = passes
  }

  expect has_passed
}

test "a NaN never settles" {
  odd = each((F64.nan(), 0.0), (70.0, F64.nan()))
  tolerance = each(Tolerance.percent(1), Tolerance.ohms(1))
  expect not settles(tolerance, [odd, (70, 0), (70, 0)])
  expect not settles(tolerance, [(70, 0), (70, 0), odd])
}
