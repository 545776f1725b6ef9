fn standard_with(changes: [(Event, Angle)]) -> Timing {
  var timing = standard
  for (event, angle) in changes { timing.set(event, angle) }
  timing
}

// Which two mechanisms collide, and at what angle.
fn crash(timing: Timing, speed: Speed) -> (Mechanism, Mechanism, Angle)? {
  Collision { clearance, position } = try timing.collision(speed)
  (clearance.a.mechanism, clearance.b.mechanism, cycle.angle_at(position))
}

test "the standard timing is clear until the arm can't cross before the blow mold closes" {
  expect crash(standard, each(1, 10, 13.3)) is none
  expect crash(standard, 13.4) == (Mechanism.arm, Mechanism.blow_mold, 252)
}

test "the arm may start at the very angle where the blank mold is open, and no sooner" {
  expect crash(standard_with([(on(:arm), 193)]), 10) is none
  expect crash(standard_with([(on(:arm), 192.9)]), 10)
    == (Mechanism.arm, Mechanism.blank_mold, 192.9)
}

test "a stroke that runs past 360 degrees hits what starts the next cycle" {
  late_head = (on(:blow_head), Angle(10))
  expect crash(standard_with([(off(:arm), 330), late_head]), 10) is none
  expect crash(standard_with([(off(:arm), 330.1), late_head]), 10)
    == (Mechanism.arm, Mechanism.blank_mold, 0)
}

test "a mechanism can't be sent back before it has arrived" {
  expect crash(standard_with([(off(:funnel), each(22, 33.9))]), 10) is some((:funnel, :funnel, _))
}

test "the blow side's events run on into the next cycle" {
  expect standard.position(off(:blank_mold)) == 1_780_000
  expect standard.position(on(:blow_head)) == 3_160_000
  expect standard.position(off(:blow_head)) == 4_200_000
  expect standard.position(on(:takeout)) == 4_560_000
}
