import ./timing { late_arm, off, on, standard, standard_with }

// A lump that's caught at the start of a cycle, with a timing that has to be sound at its top
// speed.
pub fn pass_in(cycle_number: i128, angles: Timing = standard, top_speed: Speed = 10) -> Pass {
  expect angles.fault(top_speed) is none
  Pass { caught_at: cycle_number * ticks_per_cycle, timing: angles, top_speed }
}

test "a pass is over when the takeout is home, in the cycle after the lump was caught" {
  expect not pass_in(1).is_over(8_869_999)
  expect pass_in(1).is_over(8_870_000)
}

test "two sound timings can collide where one takes over from the other" {
  late = pass_in(0, standard_with(late_arm))
  expect not pass_in(1).can_follow(late)
  expect pass_in(2).can_follow(late)
}

test "a pass with a small change of timing can follow the last at once" {
  changed = standard_with([(on(:arm), 195), (off(:takeout), 150)])
  expect pass_in(1, changed).can_follow(pass_in(0))
}
