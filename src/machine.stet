// The whole machine. A shear cuts one lump for each section in every cycle, at even steps, and the
// simulation moves from one cut to the next.
import ./cycle { Position, Speed, ticks_per_cycle }
import ./pass { Pass }
import ./section { LastingState, Section, Skips }
import ./setup { Edit, Refusal, SectionCount, Setup }
import ./timing { Timing }

pub type Machine {
  pub readonly setup: Setup,
  pub readonly sections: List<Section>,
  pub readonly speed: Speed,  // until the next cut
  pub readonly cuts: Int = 0,

  // How many cuts there had been when the set speed last changed.
  speed_set_at: ProofOnly<Int> = proof_only(0),
} where sections.size == setup.timings.size and cuts >= 0
  // **Every lump counts once.** Each was offered to just one section, which accounts for it.
  claim @cuts == @sections.sum(section => section.tally.offered)

  // **Taking turns.** Each lump that a section holds was cut at that section's point of the cycle.
  claim every at, section in @sections { section.catches_at(position_of(at + 1, @sections.size)) }

  // **No lump stays forming.** Each one that's held was cut less than two cycles ago.
  claim every section in @sections {
    section.holds_only_recent(position_of(@cuts, @sections.size))
  }

  // **No collisions.** It never runs faster than any lump's pass was checked for.
  claim every section in @sections { section.allows(@speed) }

  // **The set speed is reached** within two cycles, whatever else is changed in that time. Only a
  // lump that was cut before it was set can hold it back.
  claim if @cuts >= @speed_set_at + 2 * @sections.size { @speed == @setup.speed }
  claim 0 <= @speed_set_at <= @cuts and every section in @sections {
    section.allows_after(position_of(@speed_set_at, @sections.size), @setup.speed)
  }
  claim every method {
    @speed_set_at == if @setup.speed == old @setup.speed { old @speed_set_at } else { @cuts }
  }

  // **A stopped section never receives glass.**
  claim every method { stopped_get_nothing(old @sections, @sections) }

  // **A section catches no glass while it's being swabbed.** However many lumps it's offered, all
  // that it had left to skip are diverted.
  claim every method { swabbed_get_nothing(old @sections, @sections) }

  // Left alone, a swab lasts for just that many of its section's turns.
  claim every method except [replace_state, swab] {
    every at, section in old @sections {
      @sections[at].state
        == section.state.after(@sections[at].tally.offered - section.tally.offered)
    }
  }

  // Nothing else stops or starts a section, or changes what the engineers have set.
  claim every method except [replace_state] {
    every at, section in old @sections {
      (@sections[at].state == :stopped) == (section.state == :stopped)
    }
  }

  claim every method except [change] { @setup == old @setup }

spec fn stopped_get_nothing(before: [Section], after: [Section]) -> Bool {
  before.size == after.size and every at, section in before {
    if section.state == :stopped { after[at].received() == section.received() }
  }
}

spec fn swabbed_get_nothing(before: [Section], after: [Section]) -> Bool {
  before.size == after.size and every at, section in before {
    if section.state is :swabbing(left) {
      after[at].tally.diverted - section.tally.diverted
        >= min(left, after[at].tally.offered - section.tally.offered)
    }
  }
}

spec fn hold_only_set_timings(sections: [Section], timings: [Timing]) -> Bool {
  sections.size == timings.size
    and every at, section in sections { section.holds_only_timing(timings[at]) }
}

pub fn Machine.new(sections: SectionCount) -> Machine {
  claim result.sections.size == sections and result.cuts == 0

  setup = Setup(sections)
  Machine { setup, sections: List.filled(sections, Section()), speed: setup.speed }
}

// A new timing starts with each section's next lump, a new cooling at its next turn, and a new
// speed with the next cut.
pub fn Machine.change(edit self, edits: [Edit]) {
  // **Whole changes.** One that's refused leaves no trace.
  claim succeeds == (old @setup).accepts(edits)
  claim if fails { identical(self, old self) }
  claim if fails Refusal(reason) { (old @setup).is_refused_for(edits, reason) }
  claim if succeeds { @setup == (old @setup).changed(edits) }

  // The glass that's in the machine isn't touched.
  claim identical(@sections, old @sections) and @speed == old @speed and @cuts == old @cuts

  changed = @setup.changed(edits)
  @speed_set_at = proof_only(if changed.speed == @setup.speed { @speed_set_at } else { @cuts })
  @setup = changed
}

// Stops or starts a section, whatever state it was in, and so ends any swab there.
pub fn Machine.replace_state(edit self, section: Size, state: LastingState) {
  require section < @sections.size

  claim @sections[section].state == state

  // Nothing else changes, in that section or in any other.
  claim @sections[section].has_same_work((old @sections)[section])
  claim every at, other in old @sections { at == section or identical(@sections[at], other) }
  claim @speed == old @speed and @cuts == old @cuts

  @sections[section].replace_state(state)
}

// A stopped section can't be swabbed, or the end of the swab would give it glass.
pub data Stopped { section: Size }

pub fn Machine.swab(edit self, section: Size, lumps: Skips) {
  require section < @sections.size

  // **A swab that's accepted has started.** It replaces any that's under way.
  claim if succeeds { @sections[section].state == :swabbing(lumps) }

  // It's refused just when the section is stopped, and then leaves no trace.
  claim fails == ((old @sections)[section].state == :stopped)
  claim if fails Stopped(reason) { reason.section == section and identical(self, old self) }

  // Nothing else changes, in that section or in any other.
  claim @sections[section].has_same_work((old @sections)[section])
  claim every at, other in old @sections { at == section or identical(@sections[at], other) }
  claim @speed == old @speed and @cuts == old @cuts

  if @sections[section].state is :stopped { fail Stopped { section } }
  @sections[section].swab(lumps)
}

pub fn Machine.cycles(self) -> Int { @cuts / @sections.size }

pub fn Machine.time_between_cuts(self) -> Duration {
  cycle.time_for(ticks_per_cycle, @speed) / @sections.size
}

// Where the shared cycle stands at a cut.
pub fn position_of(cut: Int, sections: SectionCount) -> Position {
  require cut >= 0

  // The turns are evenly spaced, to the tick below.
  claim result * sections <= cut * ticks_per_cycle < (result + 1) * sections

  i128(cut) * ticks_per_cycle / sections
}

// Turns to the next cut. Every section works on its glass along the way. Then the one whose turn it
// is takes up its cooling and is offered the lump, and the machine goes as near to the set speed as
// its lumps allow.
pub fn Machine.step(edit self) {
  require @cuts < Int.max_value()

  // The clock calls this outside any request, where a panic would end the server.
  claim never panics

  claim @cuts == old @cuts + 1

  // These rules are spelled out under "What a cut has to do", below.
  claim offers_in_turn(old self, self)
  claim catches_if_there_is_room(old self, self)
  claim starts_cooling_in_turn(old self, self)
  claim keeps_lumps(old self, self)
  claim gains_no_other_lump(old self, self)
  claim judges_finished_lumps(old self, self)
  claim heads_for_set_speed(old self, self)
  claim only_diverts_for_older_timing(old self)
  claim only_waits_for_older_timing(old self, self)

  // No section's count can overflow before the count of cuts does.
  prove @sections[@whose_turn()].tally.offered <= @cuts
  proof next_lump_comes_a_cycle_later(self)

  from = position_of(@cuts, @sections.size)
  to = position_of(@cuts + 1, @sections.size)
  turn = @cuts % @sections.size
  new_pass = Pass { caught_at: to, timing: @setup.timings[turn], top_speed: @setup.speed }

  run_sections(edit @sections, from, to, @speed)
  @sections[turn].set_cooling(@setup.coolings[turn])
  @sections[turn].offer(new_pass)
  speed_up_sections(edit @sections, @setup.speed)
  @speed = allowed_speed(@sections, @setup.speed)
  @cuts += 1

  // The rest proves the new speed. Whatever speed the lumps allowed, they still do.
  spec set_at = position_of(@speed_set_at, @sections.size)
  prove every section in @sections { section.allows(min(old @speed, @setup.speed)) }
  prove every section in @sections { section.holds_only_recent(to) }
  prove every section in @sections { section.allows_after(set_at, @setup.speed) }
  prove if hold_only_set_timings(old @sections, @setup.timings) {
    hold_only_set_timings(@sections, @setup.timings)
  }

  proof no_lump_holds_back_the_speed(@sections, @setup, @cuts, @speed_set_at)
}

fn run_sections(edit sections: [Section], from: Position, to: Position, speed: Speed) {
  require from <= to <= from + ticks_per_cycle

  claim every at, before in old sections {
    sections[at].has_run_on_from(before, to)
      and sections[at].has_judged(before, from, to, speed)
      and if before.holds_only_recent(from) { sections[at].holds_only_recent(to) }
  }

  claim every at, before in old sections {
    every next: Pass {
      if next.caught_at == to { sections[at].would_catch(next) == before.has_room_for(next) }
    }
  }

  for edit section in sections { section.run(from, to, speed) }
}

fn speed_up_sections(edit sections: [Section], speed: Speed) {
  claim every at, before in old sections { sections[at].has_sped_up_from(before) }
  claim every at, before in old sections {
    every held: Pass { sections[at].holds(held) == before.holds(held) }
  }

  claim every section in sections {
    every current: Timing {
      if current.is_sound(speed) and section.holds_only_timing(current) { section.allows(speed) }
    }
  }

  for edit section in sections { section.allow_speed(speed) }
}

// A lump that has an older timing may hold the speed down until its pass is over.
fn allowed_speed(sections: [Section], wanted: Speed) -> Speed {
  claim every section in sections { section.allows(result) }
  claim result <= wanted
  claim every slower: Speed {
    if slower <= wanted and every section in sections { section.allows(slower) } {
      slower <= result
    }
  }

  var speed = wanted
  for section in sections {
    for lump in section.lumps { speed = min(speed, lump.pass.top_speed) }
  }

  speed
}

pub fn Machine.advance(edit self, cycles: Size) {
  claim @cuts == old @cuts + cycles * @sections.size

  // Two cycles later, it's at the set speed, and every lump that was forming has been counted.
  claim if cycles >= 2 { @speed == @setup.speed }
  claim if cycles >= 2 {
    every section in @sections {
      every lump in section.lumps { lump.pass.caught_at > position_of(old @cuts, @sections.size) }
    }
  }

  for _ in 0..cycles * @sections.size {
    invariant every at, section in old @sections {
      @sections[at].tally.offered >= section.tally.offered
        and @sections[at].state
          == section.state.after(@sections[at].tally.offered - section.tally.offered)
    }

    invariant swabbed_get_nothing(old @sections, @sections)

    @step()
  }
}

// ## What a cut has to do
//
// Machine.step claims each of these of the machine before and after it. They work out the turn and
// the new lump's pass for themselves, so that a slip in the code is noticed.

spec fn Machine.whose_turn(self) -> Int { @cuts % @sections.size }

// The pass that the next lump will have, if it's caught.
spec fn Machine.next_pass(self) -> Pass {
  require @cuts < Int.max_value()

  Pass {
    caught_at: position_of(@cuts + 1, @sections.size),
    timing: @setup.timings[@whose_turn()],
    top_speed: @setup.speed,
  }
}

spec fn is_one_cut(before: Machine, after: Machine) -> Bool {
  after.cuts == before.cuts + 1 and after.sections.size == before.sections.size
}

// **Taking turns.** Only the section whose turn it is gets the lump. It catches it unless it's
// stopped or being swabbed, or a lump that it still holds is in the way.
spec fn offers_in_turn(before: Machine, after: Machine) -> Bool {
  require is_one_cut(before, after)

  turn = before.whose_turn()
  is_caught = before.sections[turn].has_room_for(before.next_pass())
  every at, section in before.sections {
    after.sections[at].tally.offered == section.tally.offered + Int(at == turn)
      and after.sections[at].received() == section.received() + Int(at == turn and is_caught)
  }
}

// A lump that's caught has its own section's timing.
spec fn catches_if_there_is_room(before: Machine, after: Machine) -> Bool {
  require is_one_cut(before, after)

  turn = before.whose_turn()
  if before.sections[turn].has_room_for(before.next_pass()) {
    after.sections[turn].holds(before.next_pass())
  }
}

// **Cooling** starts at the section's own turn, whether or not it catches the lump.
spec fn starts_cooling_in_turn(before: Machine, after: Machine) -> Bool {
  require is_one_cut(before, after)

  every at, section in before.sections {
    after.sections[at].molds.cooling
      == if at == before.whose_turn() { after.setup.coolings[at] } else { section.molds.cooling }
  }
}

// Each lump stays where it was, with the timing that it had, until its pass is over.
spec fn keeps_lumps(before: Machine, after: Machine) -> Bool {
  require is_one_cut(before, after)

  every at, section in before.sections {
    every lump in section.lumps {
      lump.pass.is_over(before.next_pass().caught_at) or after.sections[at].holds(lump.pass)
    }
  }
}

// No section gains any lump but the one that was cut for it.
spec fn gains_no_other_lump(before: Machine, after: Machine) -> Bool {
  require is_one_cut(before, after)

  every at, section in before.sections {
    every held: Pass {
      if after.sections[at].holds(held) {
        section.holds(held)
          or (at == before.whose_turn() and held.is_for_same_lump(before.next_pass()))
      }
    }
  }
}

// **Rejects.** A lump that's finished counts under its own outcome, in the section that held it.
spec fn judges_finished_lumps(before: Machine, after: Machine) -> Bool {
  require is_one_cut(before, after)

  from = position_of(before.cuts, before.sections.size)
  every at, section in before.sections {
    after.sections[at].has_judged(section, from, before.next_pass().caught_at, before.speed)
  }
}

// A lower speed starts at once, and while a higher one waits, the machine doesn't slow down.
spec fn heads_for_set_speed(before: Machine, after: Machine) -> Bool {
  min(before.speed, after.setup.speed) <= after.speed <= after.setup.speed
}

// **Steady running.** Only a lump with an older timing can make a running section divert another.
spec fn only_diverts_for_older_timing(before: Machine) -> Bool {
  require before.cuts < Int.max_value()

  taker = before.sections[before.whose_turn()]
  if taker.state == :running and taker.holds_only_timing(before.next_pass().timing) {
    taker.has_room_for(before.next_pass())
  }
}

// Only a lump with an older timing can delay a new speed.
spec fn only_waits_for_older_timing(before: Machine, after: Machine) -> Bool {
  if hold_only_set_timings(before.sections, before.setup.timings) {
    after.speed == after.setup.speed
  }
}

// ## Lemmas

// A section's turn always comes at the same point of the cycle, so the lumps that it holds were
// caught whole cycles ago.
proof fn next_lump_comes_a_cycle_later(machine: Machine) {
  require machine.cuts < Int.max_value()

  spec turn = machine.whose_turn()
  spec next = machine.next_pass().caught_at
  claim next % ticks_per_cycle == position_of(turn + 1, machine.sections.size) % ticks_per_cycle
  claim next > position_of(machine.cuts, machine.sections.size)
  claim every lump in machine.sections[turn].lumps { lump.pass.caught_at + ticks_per_cycle <= next }

  turns_repeat(machine.cuts, machine.sections.size)
}

// Two cycles after a speed was set, none of the lumps from before then is left.
proof fn no_lump_holds_back_the_speed(sections: [Section], setup: Setup, cuts: Int, set_at: Int) {
  require sections.size == setup.timings.size, 0 <= set_at <= cuts
  require every section in sections {
    section.holds_only_recent(position_of(cuts, sections.size))
      and section.allows_after(position_of(set_at, sections.size), setup.speed)
  }

  claim if cuts >= set_at + 2 * sections.size {
    every section in sections { section.allows(setup.speed) }
  }
}

proof fn turns_repeat(cuts: Int, sections: SectionCount) {
  require 0 <= cuts < Int.max_value()

  claim position_of(cuts + 1, sections) > position_of(cuts, sections)
  claim position_of(cuts + 1, sections) % ticks_per_cycle
    == position_of(cuts % sections + 1, sections) % ticks_per_cycle
}
