fn is_near(a: F64, b: F64) -> Bool { (a - b).abs() < 0.001 }

fn outcome_at(parison_celsius: F64, celsius: F64) -> Outcome {
  Glass { parison_celsius, celsius }.outcome()
}

test "glass that leaves either mold too hot slumps, and too cold cracks" {
  expect outcome_at(each(880.0, 1_010.0), each(650.0, 780.0)) == :bottle
  expect outcome_at(1_010.1, 700.0) == :slumped
  expect outcome_at(950.0, 780.1) == :slumped
  expect outcome_at(879.9, 700.0) == :cracked
  expect outcome_at(950.0, 649.9) == :cracked
}

test "a lump that's harmed twice counts under the first harm" {
  expect outcome_at(1_100.0, 600.0) == :slumped
  expect outcome_at(800.0, 790.0) == :cracked
}

test "glass that's left in a mold comes to the same temperature as the mold" {
  var glass = Glass {}, molds = Molds {}
  glass.cool(:blank_mold, 1h, edit molds)

  expect is_near(glass.celsius, (1_150.0 * 150.0 + 450.0 * 2_500.0) / 2_650.0)
  expect is_near(molds.blank_celsius, glass.celsius)
  expect molds.blow_celsius == 450.0
}

test "an idle mold cools to the air" {
  var molds = Molds {}
  molds.cool(2h)
  expect is_near(molds.blank_celsius, 30.0) and is_near(molds.blow_celsius, 30.0)
}

test "all the heat that the glass loses is drawn by something" (steps: List<(Contact, u16)>) {
  var glass = Glass {}, molds = Molds {}
  for (contact, ms) in steps { glass.cool(contact, Duration.from_ms(ms), edit molds) }

  drawn = glass.air_joules + glass.blank_joules + glass.blow_joules
  expect is_near(drawn, (1_150.0 - glass.celsius) * 150.0)
  expect is_near(glass.blank_joules, (molds.blank_celsius - 450.0) * 2_500.0)
  expect is_near(glass.blow_joules, (molds.blow_celsius - 450.0) * 2_500.0)
}

test "a contact draws the same heat however it's cut up" (contact: Contact, a: u16, b: u16) {
  var whole = Glass {}, whole_molds = Molds {}, split = Glass {}, split_molds = Molds {}
  whole.cool(contact, Duration.from_ms(Int(a) + b), edit whole_molds)
  for ms in [a, b] { split.cool(contact, Duration.from_ms(ms), edit split_molds) }

  expect is_near(whole.celsius, split.celsius)
}
