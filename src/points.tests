import random

fn shown(parts: [F64]) -> Text {
  shares = of(parts.sum(), parts) else return "too large"
  "{shares.by_part.map(amount => text(amount)).join(" ")} = {text(shares.total)}"
}

fn ln(ratio: F64) -> F64 { ratio.ln() }

test "parts are scaled to add up to the percentage, or by 100 if there's none" {
  expect shown([0.75 * ln(2.0), 0.0, 0.25 * ln(2.0)]) == "+75.00 0.00 +25.00 = +100.00"
  expect shown([2.0 * ln(0.9995), -ln(0.9995)]) == "-0.10 +0.05 = -0.05"
  expect shown([0.23105, -0.23105]) == "+23.11 -23.11 = 0.00"
  expect shown([]) == " = 0.00"
}

test "a tie goes to the first, even if floats have put another a little ahead" {
  (rise, fall) = (ln(1.1) / 3.0, ln(0.9) / 3.0)
  expect shown([rise - 1e-15, rise, rise + 1e-15]) == "+3.34 +3.33 +3.33 = +10.00"
  expect shown([fall - 1e-15, fall, fall + 1e-15]) == "-3.33 -3.33 -3.34 = -10.00"
  expect shown([rise - 1e-9, rise, rise + 1e-9]) == "+3.33 +3.33 +3.34 = +10.00"
}

test "a total that's halfway between two hundredths goes away from zero" {
  error = each(-1e-15, 0.0, 1e-15)
  expect shown([ln(1.03125) + error]) == "+3.13 = +3.13"
  expect shown([ln(0.96875) + error]) == "-3.13 = -3.13"
}

test "rounding gives what whole numbers do, with many ties and zeros" (seed: u32) {
  var rng = random.new(seed)
  sevenths = List.filled_by(rng.below(30), _ => rng.between(-20, 20) * rng.below(3))
  total = (2 * sevenths.sum() + 7).floor_div(14)
  var expected = sevenths.map(each => Points(each.floor_div(7)))
  order = List.filled_by(sevenths.size, at => at).sorted_by(at => -sevenths[at].floor_mod(7))
  for at in order[..Int(total - expected.sum())] { expected[at] += 1 }
  expect apportion(sevenths.map(each => F64(each) / 7.0 * (1.0 + 1e-14 * rng.normal())), total)
    == expected
}

test "points still add up when floats lose whole hundredths, until they're too large" (seed: u32) {
  var rng = random.new(seed)
  parts = [0.0, 10.0 + rng.float(), -rng.float(), 21.0 + rng.float()]
  shares = of(parts.sum(), parts) else panic("they fit")
  expect shares.by_part.sum() == shares.total and shares.by_part[0] == 0
  for at, part in parts {
    expect (F64(shares.by_part[at]) / F64(shares.total) - part / parts.sum()).abs() < 1e-12
  }

  expect shown([35.0]) == "too large"
  expect shown([234.0, -200.0]) == "too large"
}
