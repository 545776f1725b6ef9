// ## Timings that other tests use too

pub fn standard_with(changes: [(Event, Angle)]) -> Timing {
  var timing = standard
  for (event, angle) in changes { timing.set(event, angle) }
  timing
}

// At 10 cycles a minute, this arm isn't home until 5° into the next cycle, so its own blank mold
// and blow head wait for it. That's sound, but the standard timing can't follow it, since its blank
// mold starts to close at 0°. So going back to the standard timing diverts one lump.
pub const late_arm: List<(Event, Angle)> = [
  (off(:arm), 335),
  (on(:blow_head), 10),
  (on(:blank_mold), 5),
]

// ## Collisions and working order

// Which two mechanisms collide, and at what angle.
fn crash(timing: Timing, speed: Speed) -> (Mechanism, Mechanism, Angle)? {
  Collision { clearance, position } = try timing.collision(speed)
  (clearance.a.mechanism, clearance.b.mechanism, cycle.angle_at(position))
}

test "the standard timing is clear until the arm can't cross before the blow mold closes" {
  expect crash(standard, each(1, 10, 13.3)) is none
  expect crash(standard, 13.4) == (Mechanism.arm, Mechanism.blow_mold, 252)
}

test "the arm may start at the very angle where the blank mold is open, and no sooner" {
  expect crash(standard_with([(on(:arm), 193)]), 10) is none
  expect crash(standard_with([(on(:arm), 192.9)]), 10)
    == (Mechanism.arm, Mechanism.blank_mold, 192.9)
}

test "a stroke that runs past 360 degrees hits what starts the next cycle" {
  late_head = (on(:blow_head), Angle(10))
  expect crash(standard_with([(off(:arm), 330), late_head]), 10) is none
  expect crash(standard_with([(off(:arm), 330.1), late_head]), 10)
    == (Mechanism.arm, Mechanism.blank_mold, 0)
}

test "a mechanism can't be sent back before it has arrived" {
  expect crash(standard_with([(off(:funnel), each(22, 33.9))]), 10) is some((:funnel, :funnel, _))
}

test "the blow side's events run on into the next cycle" {
  expect standard.position(off(:blank_mold)) == 1_780_000
  expect standard.position(on(:blow_head)) == 3_160_000
  expect standard.position(off(:blow_head)) == 4_200_000
  expect standard.position(on(:takeout)) == 4_560_000
}

test "the standard timing is in working order" { expect standard.fault(10) is none }

test "blowing into an open mold hits nothing, but is out of order" {
  timing = standard_with([(on(:blow_head), 175), (off(:blow_head), 190)])
  expect timing.fault(10)
    == :out_of_order(Precedence { first: off(:blow_head), then: off(:blow_mold) })
}

test "the baffle can't cap the blank mold before the glass is in it" {
  timing = standard_with([(on(:baffle), 16), (on(:funnel), 195), (off(:funnel), 197)])
  expect timing.fault(1) == :out_of_order(Precedence { first: off(:funnel), then: on(:baffle) })
}

test "the blow side may begin on either side of 360 degrees" {
  timing = standard_with([
    (on(:arm), 330),
    (on(:blow_mold), each(359.9, 0)),
    (off(:arm), 10),
    (on(:blow_head), 20),
    (on(:blank_mold), 18),
  ])
  expect timing.fault(1) is none
}
