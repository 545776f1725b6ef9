import ./timing { off, on }

fn arm_angles(setup: Setup) -> List<Angle> { setup.timings.map(timing => timing.angle(on(:arm))) }

test "an edit reaches the sections that it names, and a later one wins" {
  setup = Setup(3).changed([
    :angle(:section(0), on(:arm), 201),
    :angle(:every_section, on(:arm), 202),
    :angle(:section(2), on(:arm), 203),
    :speed(9),
    :speed(11),
  ])
  expect arm_angles(setup) == [202, 202, 203]
  expect setup.speed == 11
}

test "a cooling reaches just the molds that it names, and a later one wins" {
  setup = Setup(3).changed([
    :cooling(:section(0), :blow_mold, 20),
    :cooling(:every_section, :blow_mold, 150),
    :cooling(:section(2), :blow_mold, 300),
    :cooling(:section(1), :blank_mold, 50),
  ])
  expect setup.coolings == [
    Cooling { blank_mold: 100, blow_mold: 150 },
    Cooling { blank_mold: 50, blow_mold: 150 },
    Cooling { blank_mold: 100, blow_mold: 300 },
  ]
}

test "one section's collision refuses the change for all of them" {
  expect Setup(3).changed([:speed(11), :angle(:section(1), on(:arm), 190)]) fails Refusal {
    section: 1,
    fault: :collision(_),
  }
}

test "of several faults, the lowest section's is named, even if it's only out of order" {
  expect Setup(4).changed([
    :angle(:section(3), on(:arm), 190),
    :angle(:section(1), on(:blow_head), 175),
    :angle(:section(1), off(:blow_head), 190),
  ]) fails Refusal { section: 1, fault: :out_of_order(_) }
}

test "a speed that's too fast for the timing is refused" {
  expect Setup(3).changed([:speed(13.4)]) fails Refusal { section: 0, fault: :collision(_) }
}

test "edits that would each collide alone may be sound together" {
  sooner: Edit = :angle(:every_section, on(:arm), 190)
  expect Setup(1).changed([sooner]) fails Refusal { .. }
  expect arm_angles(Setup(1).changed([sooner, :speed(8)])) == [190]

  opens: Edit = :angle(:every_section, off(:blank_mold), 170)
  expect Setup(1).changed([opens]) fails Refusal { .. }
  lowers: Edit = :angle(:every_section, off(:plunger), 150)
  expect Setup(1).changed([opens, lowers]).timings[0].angle(off(:blank_mold)) == 170
}

test "the limit is set by the section with the tightest timing, whatever the speed is now" {
  setup = Setup(3).changed([:speed(each(1, 10, 11.2)), :angle(:section(2), on(:arm), 194.9)])
  expect setup.limit() is Limit { speed: 11.2, reason: Refusal { section: 2, .. } }
}

test "a timing that's only clear at the slowest speed has that as its limit" {
  setup = Setup(1).changed([:speed(1), :angle(:section(0), on(:arm), 179.5)])
  expect setup.limit().speed == 1
}
