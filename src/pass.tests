import ./cycle { Angle }
import ./timing { Event, off, on }

fn pass_in(cycle_number: Int, changes: [(Event, Angle)]) -> Pass {
  var angles = timing.standard
  for (event, angle) in changes { angles.set(event, angle) }
  expect angles.fault(10) is none
  Pass { caught_at: cycle_number * ticks_per_cycle, timing: angles, top_speed: 10 }
}

test "a pass is over when the takeout is home, in the cycle after the lump was caught" {
  expect not pass_in(1, []).is_over(8_869_999)
  expect pass_in(1, []).is_over(8_870_000)
}

test "two sound timings can collide where one takes over from the other" {
  late_arm = pass_in(0, [(off(:arm), 335), (on(:blow_head), 10), (on(:blank_mold), 5)])
  expect not pass_in(1, []).can_follow(late_arm)
  expect pass_in(2, []).can_follow(late_arm)
}

test "a small change needs no pause" {
  expect pass_in(1, [(on(:arm), 195), (off(:takeout), 150)]).can_follow(pass_in(0, []))
}
