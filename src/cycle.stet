// Angles, speeds, and stretches of the repeating cycle.
//
// Inside the program, a position is counted in ticks of 1/10,000 of a degree. At any speed, a
// millisecond is a whole number of ticks, so a check for collisions never has to round.
import ./mechanisms { TravelMs }

pub type Tenths = Decimal(1)
pub type Angle = Tenths where 0 <= it < 360

// In cycles a minute. No timing could reach the top of this range, since the arm's two strokes take
// over a second.
pub type Speed = Tenths where 1 <= it <= 60

pub const ticks_per_cycle = 3_600_000
const ticks_per_tenth = 1_000

// How many ticks the machine's shared cycle has turned since it started. A long run would overflow
// an Int, so this has room for a whole cycle at each cut that an Int can count.
pub type Position = i128 where 0 <= it <= 0x8000_0000_0000_0000 * ticks_per_cycle

pub fn ticks(angle: Angle) -> Int { angle.units * ticks_per_tenth }

// The angle that a position falls in, whichever cycle that's in.
pub fn angle_at(position: Int) -> Angle {
  Tenths.units(position.floor_mod(ticks_per_cycle) / ticks_per_tenth)
}

// How far the cycle turns from one position until it next comes to the angle of another.
pub fn ticks_until(from: Int, to: Int) -> Int { (to - from).floor_mod(ticks_per_cycle) }

// How far the cycle turns during a stroke.
pub fn sweep(travel_ms: TravelMs, speed: Speed) -> Int {
  // A minute is 60,000 ms, and a speed's units are tenths.
  claim result * 60_000 * 10 == travel_ms * speed.units * ticks_per_cycle

  travel_ms * ticks_per_ms(speed)
}

// How long the cycle takes to turn by some ticks, to the microsecond below.
pub fn time_for(distance: Int, speed: Speed) -> Duration {
  (distance * 1_000 / ticks_per_ms(speed)) * 1us
}

// The same without rounding to a microsecond. Heat goes by this, or the more cuts there were in a
// cycle, the more time it would lose.
pub fn seconds_for(distance: Int, speed: Speed) -> F64 {
  F64(distance) / F64(1_000 * ticks_per_ms(speed))
}

fn ticks_per_ms(speed: Speed) -> Int { 6 * speed.units }

// The positions from `start` up to `end`, which isn't included. They may run on into later cycles.
pub data Span { start: Int, end: Int } where start < end

// Whether the span covers a position, if it's repeated in every cycle.
pub spec fn Span.recurs_at(self, position: Int) -> Bool {
  (position - @start).floor_mod(ticks_per_cycle) < @end - @start
}

// Returns a position where two spans begin to overlap, if both are repeated in every cycle.
pub fn overlap(a: Span, b: Span) -> Int? {
  claim if result is some(position) { a.recurs_at(position) and b.recurs_at(position) }
  claim if result is none {
    every position: Int { not (a.recurs_at(position) and b.recurs_at(position)) }
  }

  if ticks_until(a.start, b.start) < a.end - a.start { return b.start }
  if ticks_until(b.start, a.start) < b.end - b.start { return a.start }
  none
}
