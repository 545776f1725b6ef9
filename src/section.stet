// One section at work: the lumps that it holds, and what became of the others.
import ./cycle { Position, Speed, ticks_per_cycle }
import ./heat { Cooling, Glass, Mold, Molds, Outcome, both_molds }
import ./pass { Pass, are_apart }
import ./timing { Timing }

// `offered` counts the lumps that were cut in this section's turn.
pub data Tally {
  offered: Int = 0,
  diverted: Int = 0,
  bottles: Int = 0,
  slumped: Int = 0,
  cracked: Int = 0,
}

pub spec fn Tally.formed(self) -> Int { @bottles + @slumped + @cracked }

pub spec fn Tally.count_of(self, outcome: Outcome) -> Int {
  match outcome {
    :bottle => @bottles
    :slumped => @slumped
    :cracked => @cracked
  }
}

pub fn Tally.since(self, earlier: Tally) -> Tally {
  Tally {
    offered: @offered - earlier.offered,
    diverted: @diverted - earlier.diverted,
    bottles: @bottles - earlier.bottles,
    slumped: @slumped - earlier.slumped,
    cracked: @cracked - earlier.cracked,
  }
}

pub fn Tally.add(edit self, other: Tally) {
  @offered += other.offered
  @diverted += other.diverted
  @bottles += other.bottles
  @slumped += other.slumped
  @cracked += other.cracked
}

fn Tally.count(edit self, outcome: Outcome) {
  match outcome {
    :bottle => @bottles += 1
    :slumped => @slumped += 1
    :cracked => @cracked += 1
  }
}

pub data Lump { pass: Pass, glass: Glass = Glass {} }

// How many lumps a swab skips.
pub type Skips = Int where 1 <= it <= 20

// Only a section that's running takes glass. A stopped one has no swab, since START would end it.
pub type State = running | swabbing(left: Skips) | stopped

// The states that STOP and START bring, which don't end by themselves as a swab does.
pub type LastingState = State where it is :running | :stopped

// What the state comes to once some lumps have been offered.
pub spec fn State.after(self, lumps: Int) -> State {
  match self {
    :swabbing(left) if lumps >= left => :running
    :swabbing(left) if lumps > 0 => :swabbing(left - lumps)
    else => self
  }
}

pub type Section {
  pub readonly state: State = :running,
  pub readonly lumps: List<Lump> = [],  // The oldest comes first.
  pub readonly tally: Tally = Tally {},
  pub readonly molds: Molds = Molds {},
  pub readonly last_formed: Glass? = none,
}
  // **No collisions.** This holds between any two lumps, whatever their timings, and within each.
  claim are_all_apart(@lumps)
  claim are_in_line(@lumps) and are_a_cycle_apart(@lumps)

  // **Every lump counts once.**
  claim @tally.diverted >= 0 and @tally.bottles >= 0 and @tally.slumped >= 0 and @tally.cracked >= 0
  claim @tally.offered == @tally.diverted + @tally.formed() + @lumps.size

  // Only finishing a lump makes a bottle or a reject.
  claim every method except [run, finish] {
    every outcome: Outcome { @tally.count_of(outcome) == (old @tally).count_of(outcome) }
  }

  claim every method except [set_cooling] { @molds.cooling == old @molds.cooling }

  // **A stopped section never receives glass,** and nor does one that's being swabbed.
  claim every method {
    if old @state != :running { @received() == (old self).received() }
  }

spec fn are_all_apart(lumps: [Lump]) -> Bool {
  every one in lumps {
    every other in lumps { are_apart(one.pass, other.pass) }
  }
}

// Each lump's own timing is clear, and it follows all of those before it.
spec fn are_in_line(lumps: [Lump]) -> Bool {
  every at, lump in lumps {
    lump.pass.timing.is_clear(lump.pass.top_speed)
      and every earlier in 0..at { lump.pass.can_follow(lumps[earlier].pass) }
  }
}

spec fn are_a_cycle_apart(lumps: [Lump]) -> Bool {
  every at, lump in lumps {
    every earlier in 0..at {
      lump.pass.caught_at >= lumps[earlier].pass.caught_at + ticks_per_cycle
    }
  }
}

// How many lumps it has ever caught.
pub spec fn Section.received(self) -> Int { @tally.formed() + @lumps.size }

pub spec fn Section.allows(self, speed: Speed) -> Bool {
  every lump in @lumps { speed <= lump.pass.top_speed }
}

// Whether the lumps that were caught after a position allow a speed.
pub spec fn Section.allows_after(self, position: Position, speed: Speed) -> Bool {
  every lump in @lumps {
    lump.pass.caught_at <= position or speed <= lump.pass.top_speed
  }
}

// Whether all of its lumps were caught at the same point of the cycle as this position.
pub spec fn Section.catches_at(self, position: Position) -> Bool {
  every lump in @lumps {
    lump.pass.caught_at % ticks_per_cycle == position % ticks_per_cycle
  }
}

// Whether it has no lump left that was caught with another timing.
pub spec fn Section.holds_only_timing(self, current: Timing) -> Bool {
  every lump in @lumps { lump.pass.timing == current }
}

pub spec fn Section.holds_only_recent(self, now: Position) -> Bool {
  every lump in @lumps { now - 2 * ticks_per_cycle < lump.pass.caught_at <= now }
}

pub spec fn Section.holds(self, wanted: Pass) -> Bool {
  any lump in @lumps { lump.pass.is_for_same_lump(wanted) }
}

// Whether it will catch a lump, once it has run on to that lump's cut.
pub spec fn Section.has_room_for(self, new_pass: Pass) -> Bool {
  @state == :running and every lump in @lumps {
    lump.pass.is_over(new_pass.caught_at) or new_pass.can_follow(lump.pass)
  }
}

// The same for a section that has already run on to the cut, and finished the lumps that were over.
pub spec fn Section.would_catch(self, new_pass: Pass) -> Bool {
  @state == :running and every lump in @lumps { new_pass.can_follow(lump.pass) }
}

// Whether it's what became of `before` by a position, with no lump offered on the way.
pub spec fn Section.has_run_on_from(self, before: Section, position: Position) -> Bool {
  @state == before.state
    and @molds.cooling == before.molds.cooling
    and @tally.offered == before.tally.offered
    and @received() == before.received()
    and (every lump in before.lumps {
      lump.pass.is_over(position) or any kept in @lumps { kept.pass == lump.pass }
    })
    and every kept in @lumps {
      not kept.pass.is_over(position) and any lump in before.lumps { kept.pass == lump.pass }
    }
}

// Whether the lumps of `before` that are over by a position, and no others, have been added to its
// tally, each under its own outcome.
spec fn Section.has_counted(self, before: Section, position: Position) -> Bool {
  every outcome: Outcome {
    @tally.count_of(outcome)
      == before.tally.count_of(outcome) + count_finished(before.lumps, position, outcome)
  }
}

spec fn count_finished(lumps: [Lump], position: Position, outcome: Outcome) -> Int {
  lumps.count(lump => lump.pass.is_over(position) and lump.glass.outcome() == outcome)
}

// **Rejects.** Whether it has counted each lump that `before` finished, by the heat that was left
// in it.
pub spec fn Section.has_judged(
  self,
  before: Section,
  from: Position,
  to: Position,
  speed: Speed,
) -> Bool {
  from <= to <= from + ticks_per_cycle and @has_counted(before.cooled(from, to, speed), to)
}

// A claim can't call a method that edits, so this makes that call on a copy.
fn Section.cooled(self, from: Position, to: Position, speed: Speed) -> Section {
  require from <= to <= from + ticks_per_cycle

  var section = self
  section.draw_heat(from, to, speed)
  section
}

// Whether it's the same as `before`, except that its lumps may run faster.
pub spec fn Section.has_sped_up_from(self, before: Section) -> Bool {
  @state == before.state
    and @molds.cooling == before.molds.cooling
    and @tally == before.tally
    and @lumps.size == before.lumps.size
    and every at, lump in before.lumps {
      @lumps[at].pass.top_speed >= lump.pass.top_speed
        and @lumps[at].pass.timing == lump.pass.timing
        and @lumps[at].pass.caught_at == lump.pass.caught_at
        and identical(@lumps[at].glass, lump.glass)
    }
}

// Whether the two differ in nothing but their states.
pub spec fn Section.has_same_work(self, other: Section) -> Bool {
  identical(self, Section { ..other, state: @state })
}

pub fn Section.new() -> Section { Section {} }

// This ends any swab. A section that's stopped still finishes the lumps that it has.
pub fn Section.replace_state(edit self, state: LastingState) { @state = state }

pub fn Section.swab(edit self, lumps: Skips) {
  proved require @state != :stopped

  @state = :swabbing(lumps)
}

// Unlike a timing, a cooling doesn't go with a lump, so it acts on the glass that's already here.
pub fn Section.set_cooling(edit self, cooling: Cooling) { @molds.cooling = cooling }

// Catches a lump that has just been cut, or lets it go by.
pub fn Section.offer(edit self, new_pass: Pass) {
  proved require new_pass.timing.is_sound(new_pass.top_speed)
  proved require every lump in @lumps {
    new_pass.caught_at >= lump.pass.caught_at + ticks_per_cycle
  }

  // A running section only diverts a lump that would run into one that it holds.
  spec is_caught = (old self).would_catch(new_pass)
  claim @received() == (old self).received() + if is_caught { 1 } else { 0 }
  claim @tally.offered == old @tally.offered + 1
  claim @state == (old @state).after(1)
  claim identical(
    @lumps,
    if is_caught { old @lumps + [Lump { pass: new_pass }] } else { old @lumps },
  )

  claim if old @state == :running and (old self).holds_only_timing(new_pass.timing) { is_caught }

  prove every lump in @lumps {
    if lump.pass.timing == new_pass.timing { new_pass.can_follow(lump.pass) }
  } by {
    pass.same_timing_can_follow(lump.pass, new_pass)
  }

  @tally.offered += 1
  if @state is :running and @lumps.all(lump => new_pass.can_follow(lump.pass)) {
    proof pass.clear_pass_is_apart_from_itself(new_pass)
    @lumps.push(Lump { pass: new_pass })
  } else {
    @tally.diverted += 1
  }

  if @state is :swabbing(left) {
    @state = if left == 1 { :running } else { :swabbing(left - 1) }
  }
}

// Works on its lumps while the cycle turns from one position to another.
pub fn Section.run(edit self, from: Position, to: Position, speed: Speed) {
  require from <= to <= from + ticks_per_cycle

  claim @has_run_on_from(old self, to)
  claim @has_judged(old self, from, to, speed)
  claim if (old self).holds_only_recent(from) { @holds_only_recent(to) }

  @draw_heat(from, to, speed)
  @finish(to)
}

fn Section.draw_heat(edit self, from: Position, to: Position, speed: Speed) {
  require from <= to <= from + ticks_per_cycle

  claim @lumps.size == old @lumps.size
    and every at, lump in old @lumps { @lumps[at].pass == lump.pass }

  // How far each mold has been worked out. Lumps come to a mold oldest first, and never together.
  var cooled_to = both_molds(from)
  for edit lump in @lumps {
    for stage in lump.pass.stages() {
      if stage.end <= from or to <= stage.start { continue }
      start: Position = max(stage.start, from)
      end: Position = min(stage.end, to)
      if stage.contact is :mold(mold) {
        @molds.cool_idle(mold, seconds_between(cooled_to.of(mold), start, speed))
        cooled_to.of(mold) = end
      }

      lump.glass.cool(stage.contact, seconds_between(start, end, speed), edit @molds)
    }
  }

  for mold in Mold.all {
    @molds.cool_idle(mold, seconds_between(cooled_to.of(mold), to, speed))
  }
}

fn seconds_between(from: Position, to: Position, speed: Speed) -> F64 {
  cycle.seconds_for(Int(to - from), speed)
}

// Counts the lumps whose passes are over.
fn Section.finish(edit self, position: Position) {
  // A lump stays in the section until all of its mechanisms are home.
  claim every lump in old @lumps {
    lump.pass.is_over(position) or @lumps.any(kept => kept.pass == lump.pass)
  }

  claim @lumps.size <= old @lumps.size and identical(@lumps, (old @lumps).last_items(@lumps.size))

  // It stays no longer than that, which is under two cycles.
  claim every lump in @lumps { not lump.pass.is_over(position) }
  claim every lump in @lumps { position < lump.pass.caught_at + 2 * ticks_per_cycle }

  // Each one that leaves is counted under its own outcome, and HEAT shows the last of them.
  claim @has_counted(old self, position)
  claim identical(
    @last_formed,
    (old @lumps).get(old @lumps.size - @lumps.size - 1)?.glass else old @last_formed,
  )

  while @lumps.first() is some(lump) and lump.pass.is_over(position) {
    invariant @lumps.size <= old @lumps.size
      and identical(@lumps, (old @lumps).last_items(@lumps.size))
    invariant every outcome: Outcome {
      @tally.count_of(outcome)
        == (old @tally).count_of(outcome)
          + count_finished((old @lumps)[..old @lumps.size - @lumps.size], position, outcome)
    }

    glass = @lumps.remove(0).glass
    @tally.count(glass.outcome())
    @last_formed = glass
  }

  prove every at, lump in @lumps { not lump.pass.is_over(position) } by {
    if at > 0 {
      pass.earlier_is_over_first(@lumps[0].pass, lump.pass, position)
    }
  }

  prove every lump in @lumps { position < lump.pass.caught_at + 2 * ticks_per_cycle } by {
    pass.clear_pass_is_over_in_two_cycles(lump.pass, position)
  }
}

// Lets the lumps that it holds run at a higher speed, if they'd all stay clear.
pub fn Section.allow_speed(edit self, speed: Speed) {
  // A top speed is never lowered, since a stroke that began at that speed may be under way.
  claim @has_sped_up_from(old self)
  claim every held: Pass { @holds(held) == (old self).holds(held) }

  // It's only held back by a lump that has an older timing.
  claim every current: Timing {
    if current.is_sound(speed) and (old self).holds_only_timing(current) { @allows(speed) }
  }

  if @lumps.all(lump => lump.pass.top_speed >= speed) { return }

  faster = @lumps.map(lump => Lump {
    ..lump,
    pass: Pass { ..lump.pass, top_speed: max(lump.pass.top_speed, speed) },
  })

  prove every current: Timing {
    if current.is_sound(speed) and @holds_only_timing(current) { are_in_line(faster) }
  } by {
    steady_lumps_are_in_line(faster, current)
  }

  if are_all_clear(faster) { @lumps = faster }
}

proof fn steady_lumps_are_in_line(lumps: [Lump], current: Timing) {
  require are_a_cycle_apart(lumps)
  require every lump in lumps {
    lump.pass.timing == current and current.is_sound(lump.pass.top_speed)
  }

  claim are_in_line(lumps)

  prove every at, lump in lumps {
    every earlier in 0..at { lump.pass.can_follow(lumps[earlier].pass) }
  } by {
    pass.same_timing_can_follow(lumps[earlier].pass, lump.pass)
  }
}

fn are_all_clear(lumps: [Lump]) -> Bool {
  claim if result { are_all_apart(lumps) }
  claim result == are_in_line(lumps)

  for at, lump in lumps {
    if lump.pass.timing.collision(lump.pass.top_speed) is not none { return false }
    if not lumps[..at].all(earlier => lump.pass.can_follow(earlier.pass)) { return false }
    proof pass.clear_pass_is_apart_from_itself(lump.pass)
  }

  true
}
