// The angles at which one section's mechanisms act, and whether they'd collide at a given speed.
import ./cycle { Angle, Span, Speed, sweep, ticks, ticks_until }
import ./mechanisms { Clearance, Mechanism, Motion, clearances }

pub type Edge = on | off

// The moment that a mechanism is told to advance (on) or to retract (off).
pub data Event { mechanism: Mechanism, edge: Edge }

pub fn on(mechanism: Mechanism) -> Event { Event { mechanism, edge: :on } }
pub fn off(mechanism: Mechanism) -> Event { Event { mechanism, edge: :off } }

data Angles { on: Angle, off: Angle }

// Angles count from the point where the section catches its lump. Any angles make a Timing, safe or
// not.
pub type Timing { angles: [Angles; 8] }

// What every section starts with, in the order of Mechanism's cases.
pub const standard: Timing = Timing {
  angles: [
    Angles { on: 0, off: 178 },    // blank_mold
    Angles { on: 22, off: 40 },    // funnel
    Angles { on: 58, off: 178 },   // baffle
    Angles { on: 76, off: 160 },   // plunger
    Angles { on: 200, off: 274 },  // arm
    Angles { on: 252, off: 74 },   // blow_mold
    Angles { on: 316, off: 60 },   // blow_head
    Angles { on: 96, off: 140 },   // takeout
  ],
}

pub fn Timing.angle(self, event: Event) -> Angle {
  angles = @angles[Int(event.mechanism)]
  match event.edge {
    :on => angles.on
    :off => angles.off
  }
}

pub fn Timing.set(edit self, event: Event, angle: Angle) {
  claim every other: Event {
    @angle(other) == if other == event { angle } else { (old self).angle(other) }
  }

  edit angles = @angles[Int(event.mechanism)]
  match event.edge {
    :on => angles.on = angle
    :off => angles.off = angle
  }
}

// How many ticks after a lump is caught an event happens for that lump. The blow side starts when
// the arm brings the glass over, so its events usually run on into the next cycle.
pub fn Timing.position(self, event: Event) -> Int {
  on_angle = ticks(@angle(on(event.mechanism)))
  side_start = match event.mechanism {
    :blank_mold | :funnel | :baffle | :plunger | :arm => 0
    :blow_mold | :blow_head | :takeout => ticks(@angle(on(:arm)))
  }

  side_start + ticks_until(side_start, on_angle) + ticks_until(on_angle, ticks(@angle(event)))
}

// When a motion happens for one lump, counted from when that lump is caught.
pub fn Timing.span(self, motion: Motion, speed: Speed) -> Span {
  // Whichever cycle it's placed in, a span is where the angles and the travel times say that it is.
  claim every position: Int {
    result.recurs_at(position) == @is_in(motion, speed, position)
  }

  mechanism = motion.mechanism
  starts = @position(on(mechanism))
  returns = @position(off(mechanism))
  is_home = returns + sweep(mechanism.retract_ms, speed)
  match motion.phase {
    :advance => Span { start: starts, end: starts + sweep(mechanism.advance_ms, speed) }
    :retract => Span { start: returns, end: is_home }
    :whole => Span { start: starts, end: is_home }
  }
}

// ## Collisions

// Whether a motion is under way at a position, with this timing repeated in every cycle.
pub spec fn Timing.is_in(self, motion: Motion, speed: Speed, position: Int) -> Bool {
  mechanism = motion.mechanism
  on_at = ticks(@angle(on(mechanism)))
  off_at = ticks(@angle(off(mechanism)))
  retract = sweep(mechanism.retract_ms, speed)
  match motion.phase {
    :advance => ticks_since(on_at, position) < sweep(mechanism.advance_ms, speed)
    :retract => ticks_since(off_at, position) < retract
    :whole => ticks_since(on_at, position) < ticks_since(on_at, off_at) + retract
  }
}

spec fn ticks_since(angle: Int, position: Int) -> Int { (position - angle).floor_mod(3_600_000) }

pub spec fn Timing.collides_at(self, clearance: Clearance, speed: Speed, position: Int) -> Bool {
  @is_in(clearance.a, speed, position) and @is_in(clearance.b, speed, position)
}

pub spec fn Timing.is_clear(self, speed: Speed) -> Bool {
  every clearance in clearances {
    every position: Int { not @collides_at(clearance, speed, position) }
  }
}

pub data Collision { clearance: Clearance, position: Int }

pub fn Timing.collision(self, speed: Speed) -> Collision? {
  // No collision is missed, and one that's reported is real.
  claim (result is none) == @is_clear(speed)
  claim if result is some(found) {
    clearances.has(found.clearance) and @collides_at(found.clearance, speed, found.position)
  }

  for clearance in clearances {
    if cycle.overlap(@span(clearance.a, speed), @span(clearance.b, speed)) is some(position) {
      return Collision { clearance, position }
    }
  }

  none
}

// The shortest time from the end of either motion to the start of the other.
pub fn Timing.margin(self, clearance: Clearance, speed: Speed) -> Duration {
  proved require @is_clear(speed)

  a = @span(clearance.a, speed)
  b = @span(clearance.b, speed)
  cycle.time_for(min(ticks_until(a.end, b.start), ticks_until(b.end, a.start)), speed)
}

// Slowing down never causes a collision, since every stroke then ends at an earlier angle.
pub proof fn slower_is_clear(timing: Timing, slow: Speed, fast: Speed) {
  require slow <= fast, timing.is_clear(fast)

  claim timing.is_clear(slow)
}

// At 60 cycles a minute, the arm's two strokes alone take more than a cycle.
pub proof fn none_is_clear_at_sixty(timing: Timing) {
  claim not timing.is_clear(60)

  spec advance = Motion { mechanism: :arm, phase: :advance }
  spec retract = Motion { mechanism: :arm, phase: :retract }
  spec strokes = Clearance { a: advance, b: retract }
  prove timing.collides_at(strokes, 60, ticks(timing.angle(on(:arm))))
    or timing.collides_at(strokes, 60, ticks(timing.angle(off(:arm))))
}

// ## Working order

// A timing could avoid every collision and still make no bottle, say by blowing before the mold has
// closed. So for each lump, `first` can't come after `then`.
pub data Precedence { first: Event, then: Event }

const working_order: List<Precedence> = [
  Precedence { first: on(:blank_mold), then: on(:funnel) },
  Precedence { first: off(:funnel), then: on(:baffle) },
  Precedence { first: on(:baffle), then: on(:plunger) },
  Precedence { first: off(:plunger), then: off(:baffle) },
  Precedence { first: off(:plunger), then: off(:blank_mold) },
  Precedence { first: off(:baffle), then: on(:arm) },
  Precedence { first: off(:blank_mold), then: on(:arm) },
  Precedence { first: on(:blow_mold), then: off(:arm) },
  Precedence { first: off(:arm), then: on(:blow_head) },
  Precedence { first: off(:blow_head), then: off(:blow_mold) },
  Precedence { first: off(:blow_mold), then: on(:takeout) },
]

pub spec fn Timing.is_in_order(self) -> Bool {
  every rule in working_order { @position(rule.first) <= @position(rule.then) }
}

pub spec fn Timing.is_sound(self, speed: Speed) -> Bool { @is_clear(speed) and @is_in_order() }

pub type Fault = collision(Collision) | out_of_order(Precedence)

// Whether a fault is real. Steps that are out of order only count if nothing collides.
pub spec fn Timing.has_fault(self, fault: Fault, speed: Speed) -> Bool {
  match fault {
    :collision(found) =>
      clearances.has(found.clearance) and @collides_at(found.clearance, speed, found.position)
    :out_of_order(rule) =>
      @is_clear(speed) and working_order.has(rule) and @position(rule.first) > @position(rule.then)
  }
}

// Why a section can't run with this timing at this speed.
pub fn Timing.fault(self, speed: Speed) -> Fault? {
  claim (result is none) == @is_sound(speed)
  claim if result is some(fault) { @has_fault(fault, speed) }

  if @collision(speed) is some(found) { return :collision(found) }
  :out_of_order(try working_order.first_where(rule => @position(rule.first) > @position(rule.then)))
}
