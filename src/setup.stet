// What the engineers have set: the speed, and each section's timing and cooling.
import ./cycle { Angle, Speed, Tenths }
import ./heat { Cooling, Mold, Percent, standard_cooling }
import ./timing { Event, Fault, Timing }

const max_sections = 12

pub type SectionCount = Int where 1 <= it <= max_sections

const standard_speed: Speed = 10

pub type Setup {
  pub readonly speed: Speed,
  pub readonly timings: List<Timing>,
  pub readonly coolings: List<Cooling>,
} where 1 <= timings.size <= max_sections and coolings.size == timings.size
  // **No collisions.** This covers stopped sections too, so one can always be started.
  claim are_sound(@timings, @speed)

pub fn Setup.new(sections: SectionCount) -> Setup {
  claim result.timings.size == sections

  Setup {
    speed: standard_speed,
    timings: List.filled(sections, timing.standard),
    coolings: List.filled(sections, standard_cooling),
  }
}

// Here and in the rest of the machine, sections count from 0.
pub type Scope = every_section | section(Size)
pub type Edit = speed(Speed) | angle(Scope, Event, Angle) | cooling(Scope, Mold, Percent)

fn Scope.covers(self, section: Size) -> Bool { self is :every_section or self == :section(section) }

pub data Refusal { section: Size, fault: Fault }

pub spec fn Setup.accepts(self, edits: [Edit]) -> Bool {
  every section, timing in @timings {
    edited_timing(timing, section, edits).is_sound(edited_speed(@speed, edits))
  }
}

// Whether a refusal names a real fault that the change would cause, in the lowest section to have
// one.
pub spec fn Setup.is_refused_for(self, edits: [Edit], reason: Refusal) -> Bool {
  speed = edited_speed(@speed, edits)
  reason.section < @timings.size
    and edited_timing(@timings[reason.section], reason.section, edits)
      .has_fault(reason.fault, speed)
    and every section in 0..reason.section {
      edited_timing(@timings[section], section, edits).is_sound(speed)
    }
}

// Returns the setup that a change leads to. Only that end result has to be sound, so one edit may
// make room for another. If two edits set the same thing, the later one wins.
pub fn Setup.changed(self, edits: [Edit]) -> Setup fails Refusal {
  // **Whole changes.** A change is accepted exactly when it leaves every section sound, and then
  // all of it is made.
  claim succeeds == @accepts(edits)
  claim if succeeds {
    result.speed == edited_speed(@speed, edits)
      and result.timings.size == @timings.size
      and every section, timing in @timings {
        result.timings[section] == edited_timing(timing, section, edits)
      }
      and every section, cooling in @coolings {
        result.coolings[section] == edited_cooling(cooling, section, edits)
      }
  }

  // **Cooling** is never a reason to refuse a change. It leaves the timings and the speed alone, so
  // it can't divert a lump or delay a speed.
  claim if every each_edit in edits { each_edit is :cooling(_, _, _) } {
    succeeds and result.speed == @speed and result.timings == @timings
  }

  claim if fails Refusal(reason) { @is_refused_for(edits, reason) }

  speed = edited_speed(@speed, edits)
  timings =
    List.filled_by(@timings.size, section => edited_timing(@timings[section], section, edits))
  if refusal(timings, speed) is some(found) { fail found }

  coolings =
    List.filled_by(@coolings.size, section => edited_cooling(@coolings[section], section, edits))
  Setup { speed, timings, coolings }
}

// `reason` is why the next speed up would be refused.
pub data Limit { speed: Speed, reason: Refusal }

// The fastest speed that the timing allows.
pub fn Setup.limit(self) -> Limit {
  // **The fastest speed.** The timing is sound at every speed up to this one, and at none above.
  claim every speed: Speed { are_sound(@timings, speed) == (speed <= result.speed) }

  // There's always a next speed up, and the reason is a real collision at just that speed.
  claim never panics
  claim terminates
  claim result.speed < 60 and result.reason.fault is :collision(_)
  claim is_first_fault(result.reason, @timings, result.speed + 0.1)

  proof timing.none_is_clear_at_sixty(@timings[0])
  var allowed = @speed, refused: Speed = 60
  var reason = refusal(@timings, refused) else panic("the arm can't make both strokes in a second")
  while refused.units - allowed.units > 1 {
    invariant are_sound(@timings, allowed) and not are_sound(@timings, refused)
    invariant is_first_fault(reason, @timings, refused)

    middle: Speed = Tenths.units((allowed.units + refused.units) / 2)
    match refusal(@timings, middle) {
      none => allowed = middle
      some(found) => {
        refused = middle
        reason = found
      }
    }
  }

  prove every speed: Speed { are_sound(@timings, speed) == (speed <= allowed) } by {
    // Every speed below `allowed` is sound too.
    slower_is_sound(@timings, speed, allowed)

    // If one above it were sound, `refused` would be.
    slower_is_sound(@timings, refused, speed)
  }

  Limit { speed: allowed, reason }
}

// LIMIT and SET agree: just the speeds up to the fastest can be set, and LIMIT's reason is a true
// one for refusing the next.
pub proof fn limit_is_what_can_be_set(setup: Setup, speed: Speed) {
  spec limit = setup.limit()
  claim setup.accepts([:speed(speed)]) == (speed <= limit.speed)
  claim if speed == limit.speed + 0.1 { setup.is_refused_for([:speed(speed)], limit.reason) }
}

spec fn is_first_fault(reason: Refusal, timings: [Timing], speed: Speed) -> Bool {
  reason.section < timings.size
    and timings[reason.section].has_fault(reason.fault, speed)
    and are_sound(timings[..reason.section], speed)
}

spec fn are_sound(timings: [Timing], speed: Speed) -> Bool {
  every timing in timings { timing.is_sound(speed) }
}

proof fn slower_is_sound(timings: [Timing], slow: Speed, fast: Speed) {
  claim if slow <= fast and are_sound(timings, fast) { are_sound(timings, slow) }

  if slow <= fast and are_sound(timings, fast) {
    prove every each_timing in timings { each_timing.is_clear(slow) } by {
      // Working order doesn't depend on the speed, so only collisions matter.
      timing.slower_is_clear(each_timing, slow, fast)
    }
  }
}

fn refusal(timings: [Timing], speed: Speed) -> Refusal? {
  claim (result is none) == are_sound(timings, speed)
  claim if result is some(reason) { is_first_fault(reason, timings, speed) }

  for section, timing in timings {
    if timing.fault(speed) is some(fault) { return Refusal { section, fault } }
  }

  none
}

fn edited_speed(before: Speed, edits: [Edit]) -> Speed {
  claim result == (last_speed(edits) else before)
  claim if every each_edit in edits { each_edit is not :speed(_) } { result == before }

  var speed = before
  for each_edit in edits {
    if each_edit is :speed(wanted) { speed = wanted }
  }

  speed
}

fn edited_timing(before: Timing, section: Size, edits: [Edit]) -> Timing {
  claim every event: Event {
    result.angle(event) == (last_angle(edits, section, event) else before.angle(event))
  }

  claim if every each_edit in edits { each_edit is not :angle(_, _, _) } { result == before }

  var edited = before
  for each_edit in edits {
    :angle(scope, event, angle) = each_edit else continue
    if scope.covers(section) { edited.set(event, angle) }
  }

  edited
}

fn edited_cooling(before: Cooling, section: Size, edits: [Edit]) -> Cooling {
  claim result.blank_mold == (last_percent(edits, section, :blank_mold) else before.blank_mold)
  claim result.blow_mold == (last_percent(edits, section, :blow_mold) else before.blow_mold)

  var edited = before
  for each_edit in edits {
    :cooling(scope, mold, percent) = each_edit else continue
    if scope.covers(section) { edited.of(mold) = percent }
  }

  edited
}

spec fn last_speed(edits: [Edit]) -> Speed? {
  if (try edits.last()) is :speed(speed) { speed } else { last_speed(edits[..edits.size - 1]) }
}

spec fn last_angle(edits: [Edit], section: Size, event: Event) -> Angle? {
  match try edits.last() {
    :angle(:every_section, named, angle) if named == event => angle
    :angle(:section(only), named, angle) if named == event and only == section => angle
    else => last_angle(edits[..edits.size - 1], section, event)
  }
}

spec fn last_percent(edits: [Edit], section: Size, mold: Mold) -> Percent? {
  match try edits.last() {
    :cooling(:every_section, named, percent) if named == mold => percent
    :cooling(:section(only), named, percent) if named == mold and only == section => percent
    else => last_percent(edits[..edits.size - 1], section, mold)
  }
}
