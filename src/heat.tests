fn is_near(a: F64, b: F64) -> Bool { (a - b).abs() < 0.001 }
fn seconds_in(ms: Int) -> F64 { F64(ms) / 1_000.0 }

fn outcome_at(parison_celsius: F64, celsius: F64) -> Outcome {
  Glass { parison_celsius, celsius }.outcome()
}

test "glass that leaves either mold too hot slumps, and too cold cracks" {
  expect outcome_at(each(880.0, 1_010.0), each(650.0, 780.0)) == :bottle
  expect outcome_at(1_010.1, 700.0) == :slumped
  expect outcome_at(950.0, 780.1) == :slumped
  expect outcome_at(879.9, 700.0) == :cracked
  expect outcome_at(950.0, 649.9) == :cracked
}

test "a lump that's harmed twice counts under the first harm" {
  expect outcome_at(1_100.0, 600.0) == :slumped
  expect outcome_at(800.0, 790.0) == :cracked
}

test "a harm names the first mold that the glass left too hot or too cold" {
  expect Glass { parison_celsius: 879.9, celsius: each(600.0, 700.0, 790.0) }.harm()
    == Harm { outcome: :cracked, mold: :blank_mold }
  expect Glass { parison_celsius: 950.0, celsius: 780.1 }.harm()
    == Harm { outcome: :slumped, mold: :blow_mold }
}

test "glass that's left in a mold cools with it, until both are as cold as the air" {
  var glass = Glass {}, molds = Molds {}
  glass.cool(:mold(:blank_mold), 120.0, edit molds)
  expect 30.0 < molds.celsius.blank_mold < glass.celsius < molds.celsius.blank_mold + 10.0

  glass.cool(:mold(:blank_mold), 7_200.0, edit molds)
  expect is_near(glass.celsius, 30.0) and is_near(molds.celsius.blank_mold, 30.0)
  expect molds.celsius.blow_mold == 450.0
}

test "an idle mold cools to the air" {
  var molds = Molds {}
  molds.cool_idle(:blow_mold, 7_200.0)
  expect is_near(molds.celsius.blow_mold, 30.0) and molds.celsius.blank_mold == 450.0
}

test "an idle mold with twice the cooling cools in half the time" (ms: u16) {
  var molds = Molds { cooling: Cooling { blank_mold: 100, blow_mold: 200 } }
  molds.cool_idle(:blank_mold, seconds_in(ms) * 2.0)
  molds.cool_idle(:blow_mold, seconds_in(ms))
  expect is_near(molds.celsius.blank_mold, molds.celsius.blow_mold)
}

test "all the heat that the glass loses is drawn by something" (
  steps: List<(Contact, u16)>,
  cooling: Cooling,
) {
  var glass = Glass {}, molds = Molds { cooling }, to_air = both_molds(0.0)
  for (contact, ms) in steps {
    seconds = seconds_in(ms)
    if contact is :mold(mold) {
      to_air.of(mold) += joules_to_air(glass, molds, mold, seconds)
    }

    glass.cool(contact, seconds, edit molds)
  }

  drawn = glass.air_joules + glass.mold_joules.blank_mold + glass.mold_joules.blow_mold
  expect is_near(drawn, (1_150.0 - glass.celsius) * 150.0)
  for mold in Mold.all {
    kept = (molds.celsius.of(mold) - 450.0) * 2_500.0
    expect is_near(glass.mold_joules.of(mold), kept + to_air.of(mold))
  }
}

// What a mold passes on to the air during a contact, added up by Simpson's rule.
fn joules_to_air(take glass: Glass, take molds: Molds, mold: Mold, seconds: F64) -> F64 {
  slices = 1_000
  watts_a_degree = 10.5 * F64(molds.cooling.of(mold).units) / 1_000.0
  var joules = 0.0
  for at in 0..=slices {
    weight = if at == 0 or at == slices { 1.0 } else if at % 2 == 1 { 4.0 } else { 2.0 }
    celsius = molds.celsius.of(mold)
    joules += watts_a_degree * (celsius - 30.0) * weight / 3.0 * seconds / F64(slices)
    glass.cool(:mold(mold), seconds / F64(slices), edit molds)
  }

  joules
}

test "a contact draws the same heat however it's cut up" (
  contact: Contact,
  cooling: Cooling,
  a: u16,
  b: u16,
) {
  var whole = Glass {}, whole_molds = Molds { cooling }
  var split = Glass {}, split_molds = Molds { cooling }
  whole.cool(contact, seconds_in(Int(a) + b), edit whole_molds)
  for ms in [a, b] { split.cool(contact, seconds_in(ms), edit split_molds) }

  expect is_near(whole.celsius, split.celsius)
  expect is_near(whole_molds.celsius.blank_mold, split_molds.celsius.blank_mold)
  expect is_near(whole_molds.celsius.blow_mold, split_molds.celsius.blow_mold)
}
