// One lump's way through a section, which takes longer than a cycle.
//
// A lump keeps the timing that it was caught with, so a change never skips or repeats a stroke. But
// the blow side is still at work on one lump when the blank side starts the next. If those two have
// different timings, they can collide even though each timing is sound.
import ./cycle { Position, Span, Speed, ticks_per_cycle }
import ./heat { Contact }
import ./mechanisms { Clearance, Mechanism, Motion, away, clearances }
import ./timing { Timing, off, on }

// `top_speed` is the most that the machine may run at until the pass is over, so no stroke can
// outlast its span.
pub data Pass { caught_at: Position, timing: Timing, top_speed: Speed }

// A lump's top speed may be raised, but the rest of its pass never changes.
pub spec fn Pass.is_for_same_lump(self, other: Pass) -> Bool {
  @caught_at == other.caught_at and @timing == other.timing
}

// When a motion happens, counted from the catch.
fn Pass.span(self, motion: Motion) -> Span { @timing.span(motion, @top_speed) }

fn Pass.start_of(self, motion: Motion) -> i128 { @caught_at + @span(motion).start }
fn Pass.end_of(self, motion: Motion) -> i128 { @caught_at + @span(motion).end }

pub fn Pass.is_over(self, position: Position) -> Bool {
  claim result == every mechanism: Mechanism { @end_of(away(mechanism)) <= position }

  // The takeout is nearly always the one that's still out, so it's asked first.
  @end_of(away(:takeout)) <= position
    and Mechanism.all.all(mechanism => @end_of(away(mechanism)) <= position)
}

// The positions from `start` up to `end`, in which one thing is drawing heat from the glass.
pub data Stage { contact: Contact, start: i128, end: i128 }

// Glass only loses much heat to a mold once it's pressed or blown against it.
pub fn Pass.stages(self) -> [Stage; 4] {
  pressed = @caught_at + @timing.position(on(:plunger))
  released = @caught_at + @timing.position(off(:blank_mold))
  blown = @caught_at + @timing.position(on(:blow_head))
  formed = @caught_at + @timing.position(off(:blow_mold))
  [
    Stage { contact: :air, start: @caught_at, end: pressed },
    Stage { contact: :mold(:blank_mold), start: pressed, end: released },
    Stage { contact: :air, start: released, end: blown },
    Stage { contact: :mold(:blow_mold), start: blown, end: formed },
  ]
}

// Whether the earlier pass has left each shared space before this one needs it. It wouldn't be
// enough for them to miss each other, since one lump could then overtake the other.
pub fn Pass.can_follow(self, earlier: Pass) -> Bool {
  claim if result { are_apart(earlier, self) and are_apart(self, earlier) }

  clearances.all(clearance => {
    earlier.end_of(clearance.a) <= @start_of(clearance.b)
      and earlier.end_of(clearance.b) <= @start_of(clearance.a)
  })
}

spec fn Pass.is_in(self, motion: Motion, position: i128) -> Bool {
  span = @timing.span(motion, @top_speed)
  span.start <= position - @caught_at < span.end
}

// At no position is a motion of one pass in the way of a motion of the other.
pub spec fn are_apart(one: Pass, other: Pass) -> Bool {
  every clearance in clearances {
    every position: i128 {
      not (one.is_in(clearance.a, position) and other.is_in(clearance.b, position))
    }
  }
}

pub proof fn clear_pass_is_apart_from_itself(pass: Pass) {
  require pass.timing.is_clear(pass.top_speed)

  claim are_apart(pass, pass)

  prove every clearance in clearances {
    every position: i128 {
      not (pass.is_in(clearance.a, position) and pass.is_in(clearance.b, position))
    }
  } by {
    spans_miss(pass.timing, pass.top_speed, clearance)
  }
}

// **Steady running.** A lump never has to be diverted for one that had the same timing, even if the
// speed has changed.
pub proof fn same_timing_can_follow(earlier: Pass, later: Pass) {
  require earlier.timing == later.timing
  require earlier.timing.is_sound(earlier.top_speed), later.timing.is_sound(later.top_speed)
  require later.caught_at >= earlier.caught_at + cycle.ticks_per_cycle

  claim later.can_follow(earlier)

  prove every clearance in clearances {
    earlier.end_of(clearance.a) <= later.start_of(clearance.b)
      and earlier.end_of(clearance.b) <= later.start_of(clearance.a)
  } by {
    starts_are_close(earlier.timing, earlier.top_speed, clearance)
    spans_miss(earlier.timing, earlier.top_speed, clearance)
  }
}

// Every mechanism is home within two cycles of the catch, since the arm starts in the first cycle,
// and would hit whatever was still out when it came around again.
pub proof fn clear_pass_is_over_in_two_cycles(pass: Pass, position: Position) {
  require pass.timing.is_clear(pass.top_speed)

  claim if position >= pass.caught_at + 2 * ticks_per_cycle { pass.is_over(position) }

  prove every mechanism: Mechanism { pass.span(away(mechanism)).end <= 2 * ticks_per_cycle } by {
    spans_miss(pass.timing, pass.top_speed, clearance_with_arm(mechanism))
  }
}

// A clearance between all of a mechanism's time away and a motion that starts in the first cycle.
spec fn clearance_with_arm(mechanism: Mechanism) -> Clearance {
  claim clearances.has(result)

  match mechanism {
    :arm => Clearance { a: away(:arm), b: away(:blank_mold) }
    :blow_mold => Clearance { a: Motion { mechanism: :arm, phase: :advance }, b: away(:blow_mold) }
    else => Clearance { a: away(:arm), b: away(mechanism) }
  }
}

// One lump can't overtake another.
pub proof fn earlier_is_over_first(earlier: Pass, later: Pass, position: Position) {
  require later.can_follow(earlier)

  claim if later.is_over(position) { earlier.is_over(position) }
}

// Two motions that are clear around the cycle miss each other within a pass. If they start less
// than a cycle apart, each is also over before the other starts again.
proof fn spans_miss(timing: Timing, speed: Speed, clearance: Clearance) {
  require timing.is_clear(speed), clearances.has(clearance)

  spec a = timing.span(clearance.a, speed)
  spec b = timing.span(clearance.b, speed)
  claim a.end <= b.start or b.end <= a.start
  claim if (a.start - b.start).abs() < ticks_per_cycle {
    a.end <= b.start + ticks_per_cycle and b.end <= a.start + ticks_per_cycle
  }

  prove not timing.collides_at(clearance, speed, a.start)
  prove not timing.collides_at(clearance, speed, b.start)
}

proof fn starts_are_close(timing: Timing, speed: Speed, clearance: Clearance) {
  require timing.is_in_order(), clearances.has(clearance)

  claim (timing.span(clearance.a, speed).start - timing.span(clearance.b, speed).start).abs()
    < ticks_per_cycle
}
