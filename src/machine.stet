// The whole machine. A shear cuts one lump for each section in every cycle, at even steps, and the
// simulation moves from one cut to the next.
import ./cycle { Position, Speed, ticks_per_cycle }
import ./pass { Pass }
import ./section { Section, Skips }
import ./setup { Edit, Refusal, SectionCount, Setup }
import ./timing { Timing }

pub type Machine {
  pub readonly setup: Setup,
  pub readonly sections: List<Section>,
  pub readonly speed: Speed,  // until the next cut
  pub readonly cuts: Int = 0,

  // How many cuts there had been when the set speed last changed.
  speed_set_at: ProofOnly<Int> = proof_only(0),
} where sections.size == setup.timings.size and cuts >= 0
  // **Every lump counts once.** Each was offered to just one section, which accounts for it.
  claim @cuts == @sections.sum(section => section.tally.offered)

  // **Taking turns.** Each lump that a section holds was cut at that section's point of the cycle.
  claim every at, section in @sections { section.catches_at(position_of(at + 1, @sections.size)) }

  // **No lump stays forming.** Each one that's held was cut less than two cycles ago.
  claim every section in @sections {
    section.holds_only_recent(position_of(@cuts, @sections.size))
  }

  // **No collisions.** It never runs faster than any lump's pass was checked for.
  claim every section in @sections { section.allows(@speed) }

  // **The set speed is reached** within two cycles, whatever else is changed in that time. Only a
  // lump that was cut before it was set can hold it back.
  claim if @cuts >= @speed_set_at + 2 * @sections.size { @speed == @setup.speed }
  claim 0 <= @speed_set_at <= @cuts and every section in @sections {
    section.allows_after(position_of(@speed_set_at, @sections.size), @setup.speed)
  }
  claim every method {
    @speed_set_at == if @setup.speed == old @setup.speed { old @speed_set_at } else { @cuts }
  }

  // **A stopped section never receives glass.**
  claim every method { stopped_get_nothing(old @sections, @sections) }

  // **A section catches no glass while it's being swabbed.** However many lumps it's offered, all
  // that it had left to skip are diverted.
  claim every method { swabbed_get_nothing(old @sections, @sections) }

  // Left alone, a swab lasts for just that many of its section's turns.
  claim every method except [set_running, swab] {
    every at, section in old @sections {
      @sections[at].state
        == section.state.after(@sections[at].tally.offered - section.tally.offered)
    }
  }

  // Nothing else stops or starts a section, or changes what the engineers have set.
  claim every method except [set_running] {
    every at, section in old @sections {
      (@sections[at].state == :stopped) == (section.state == :stopped)
    }
  }

  claim every method except [change] { @setup == old @setup }

spec fn stopped_get_nothing(before: [Section], after: [Section]) -> Bool {
  before.size == after.size and every at, section in before {
    if section.state == :stopped { after[at].received() == section.received() }
  }
}

spec fn swabbed_get_nothing(before: [Section], after: [Section]) -> Bool {
  before.size == after.size and every at, section in before {
    if section.state is :swabbing(left) {
      after[at].tally.diverted - section.tally.diverted
        >= min(left, after[at].tally.offered - section.tally.offered)
    }
  }
}

spec fn are_steady(sections: [Section], timings: [Timing]) -> Bool {
  sections.size == timings.size and every at, section in sections { section.is_steady(timings[at]) }
}

pub fn Machine.new(sections: SectionCount) -> Machine {
  claim result.sections.size == sections and result.cuts == 0

  setup = Setup(sections)
  Machine { setup, sections: List.filled(sections, Section()), speed: setup.speed }
}

// A new timing starts with each section's next lump, a new cooling at its next turn, and a new
// speed with the next cut.
pub fn Machine.change(edit self, edits: [Edit]) {
  // **Whole changes.** One that's refused leaves no trace.
  claim succeeds == (old @setup).accepts(edits)
  claim if fails { identical(self, old self) }
  claim if fails Refusal(reason) { (old @setup).is_refused_for(edits, reason) }
  claim if succeeds { @setup == (old @setup).changed(edits) }

  // The glass that's in the machine isn't touched.
  claim identical(@sections, old @sections) and @speed == old @speed and @cuts == old @cuts

  changed = @setup.changed(edits)
  @speed_set_at = proof_only(if changed.speed == @setup.speed { @speed_set_at } else { @cuts })
  @setup = changed
}

pub fn Machine.set_running(edit self, section: Size, is_running: Bool) {
  require section < @sections.size

  claim @sections[section].state == if is_running { :running } else { :stopped }

  // Nothing else changes, in that section or in any other.
  claim @sections[section].has_same_work((old @sections)[section])
  claim every at, other in old @sections { at == section or identical(@sections[at], other) }
  claim @speed == old @speed and @cuts == old @cuts

  @sections[section].set_running(is_running)
}

// A stopped section can't be swabbed, or the end of the swab would give it glass.
pub data Stopped { section: Size }

pub fn Machine.swab(edit self, section: Size, lumps: Skips) {
  require section < @sections.size

  // **A swab that's accepted has started.** It replaces any that's under way.
  claim if succeeds { @sections[section].state == :swabbing(lumps) }

  // It's refused just when the section is stopped, and then leaves no trace.
  claim fails == ((old @sections)[section].state == :stopped)
  claim if fails Stopped(reason) { reason.section == section and identical(self, old self) }

  // Nothing else changes, in that section or in any other.
  claim @sections[section].has_same_work((old @sections)[section])
  claim every at, other in old @sections { at == section or identical(@sections[at], other) }
  claim @speed == old @speed and @cuts == old @cuts

  if @sections[section].state is :stopped { fail Stopped { section } }
  @sections[section].swab(lumps)
}

pub fn Machine.cycles(self) -> Int { @cuts / @sections.size }

pub fn Machine.time_between_cuts(self) -> Duration {
  cycle.time_for(ticks_per_cycle, @speed) / @sections.size
}

// Where the shared cycle stands at a cut.
pub fn position_of(cut: Int, sections: SectionCount) -> Position {
  require cut >= 0

  // The turns are evenly spaced, to the tick below.
  claim result * sections <= cut * ticks_per_cycle < (result + 1) * sections

  i128(cut) * ticks_per_cycle / sections
}

proof fn turns_repeat(cuts: Int, sections: SectionCount) {
  require 0 <= cuts < Int.max_value()

  claim position_of(cuts + 1, sections) > position_of(cuts, sections)
  claim position_of(cuts + 1, sections) % ticks_per_cycle
    == position_of(cuts % sections + 1, sections) % ticks_per_cycle
}

// Turns to the next cut, and offers that lump to the section whose turn it is.
pub fn Machine.step(edit self) {
  require @cuts < Int.max_value()

  // The clock calls this outside any request, where a panic would end the server.
  claim never panics

  claim @cuts == old @cuts + 1

  // **Taking turns.** Only the section whose turn it is gets the lump, with its own timing. It
  // catches it unless it's stopped or being swabbed, or a lump that it still holds is in the way.
  spec whose_turn = old @cuts % old @sections.size
  spec cut = Pass {
    caught_at: position_of(old @cuts + 1, old @sections.size),
    timing: (old @setup.timings)[whose_turn],
    top_speed: old @setup.speed,
  }

  spec is_caught = (old @sections)[whose_turn].has_room_for(cut)
  claim every at, section in old @sections {
    @sections[at].tally.offered == section.tally.offered + Int(at == whose_turn)
      and @sections[at].received() == section.received() + Int(at == whose_turn and is_caught)
  }

  claim if is_caught { @sections[whose_turn].holds(cut) }

  // **Cooling** starts at the section's own turn, whether or not it catches the lump.
  claim every at, section in old @sections {
    @sections[at].molds.cooling
      == if at == whose_turn { @setup.coolings[at] } else { section.molds.cooling }
  }

  // Every other lump stays where it was, with the timing that it had, until its pass is over.
  claim every at, section in old @sections {
    every lump in section.lumps {
      lump.pass.is_over(cut.caught_at) or @sections[at].holds(lump.pass)
    }
  }

  // No section gains any other lump.
  claim every at, section in old @sections {
    every held: Pass {
      if @sections[at].holds(held) {
        section.holds(held) or (at == whose_turn and held.is_for_same_lump(cut))
      }
    }
  }

  // **Rejects.** A lump that's finished counts under its own outcome, in the section that held it.
  claim every at, section in old @sections {
    @sections[at].has_judged(
      section,
      position_of(old @cuts, @sections.size),
      cut.caught_at,
      old @speed,
    )
  }

  // A lower speed starts at once, and while a higher one waits, the machine doesn't slow down.
  claim min(old @speed, @setup.speed) <= @speed <= @setup.speed

  // **Steady running.** Only a lump with an older timing can divert another, or delay a new speed.
  spec taker = (old @sections)[whose_turn]
  claim if taker.state == :running and taker.is_steady(cut.timing) { is_caught }
  spec is_steady = are_steady(old @sections, old @setup.timings)
  claim if is_steady { @speed == @setup.speed }

  last_cut = position_of(@cuts, @sections.size)
  position = position_of(@cuts + 1, @sections.size)

  // No section's count can overflow before the count of cuts does.
  prove (old @sections)[whose_turn].tally.offered <= @cuts
  run_sections(edit @sections, last_cut, position, @speed)

  turn = @cuts % @sections.size

  // This section's other lumps were caught whole cycles ago.
  proof turns_repeat(@cuts, @sections.size)
  prove every at, section in @sections { section.catches_at(position_of(at + 1, @sections.size)) }
  prove every lump in @sections[turn].lumps { lump.pass.caught_at <= last_cut }

  @cuts += 1
  @sections[turn].set_cooling(@setup.coolings[turn])
  @sections[turn].offer(Pass {
    caught_at: position,
    timing: @setup.timings[turn],
    top_speed: @setup.speed,
  })

  // Whatever speed the lumps allowed, they still do.
  spec slowest: Speed = min(@speed, @setup.speed)
  prove every section in @sections { section.allows(slowest) }
  prove if is_steady { are_steady(@sections, @setup.timings) }
  speed_up_sections(edit @sections, @setup.speed)
  prove every section in @sections { section.allows(slowest) }

  // Two cycles after the speed was set, none of the lumps from before then is left.
  spec set_at = position_of(@speed_set_at, @sections.size)
  prove every section in @sections {
    section.holds_only_recent(position) and section.allows_after(set_at, @setup.speed)
  }

  prove if @cuts >= @speed_set_at + 2 * @sections.size { position >= set_at + 2 * ticks_per_cycle }
  prove if @cuts >= @speed_set_at + 2 * @sections.size {
    every section in @sections { section.allows(@setup.speed) }
  }

  @speed = allowed_speed(@sections, @setup.speed)
}

fn run_sections(edit sections: [Section], from: Position, to: Position, speed: Speed) {
  require from <= to <= from + ticks_per_cycle

  claim every at, before in old sections {
    sections[at].has_run_on_from(before, to)
      and sections[at].has_judged(before, from, to, speed)
      and if before.holds_only_recent(from) { sections[at].holds_only_recent(to) }
  }

  for edit section in sections { section.run(from, to, speed) }
}

fn speed_up_sections(edit sections: [Section], speed: Speed) {
  claim every at, before in old sections { sections[at].has_sped_up_from(before) }
  claim every at, before in old sections {
    every held: Pass { sections[at].holds(held) == before.holds(held) }
  }

  claim every at, before in old sections {
    every current: Timing {
      if current.is_sound(speed) and before.is_steady(current) { sections[at].allows(speed) }
    }
  }

  for edit section in sections { section.allow_speed(speed) }
}

// A lump that has an older timing may hold the speed down until its pass is over.
fn allowed_speed(sections: [Section], wanted: Speed) -> Speed {
  claim every section in sections { section.allows(result) }
  claim result <= wanted
  claim every slower: Speed {
    if slower <= wanted and every section in sections { section.allows(slower) } {
      slower <= result
    }
  }

  var speed = wanted
  for section in sections {
    for lump in section.lumps { speed = min(speed, lump.pass.top_speed) }
  }

  speed
}

pub fn Machine.advance(edit self, cycles: Size) {
  claim @cuts == old @cuts + cycles * @sections.size

  // Two cycles later, it's at the set speed, and every lump that was forming has been counted.
  claim if cycles >= 2 { @speed == @setup.speed }
  claim if cycles >= 2 {
    every section in @sections {
      every lump in section.lumps { lump.pass.caught_at > position_of(old @cuts, @sections.size) }
    }
  }

  for _ in 0..cycles * @sections.size {
    invariant every at, section in old @sections {
      @sections[at].tally.offered >= section.tally.offered
        and @sections[at].state
          == section.state.after(@sections[at].tally.offered - section.tally.offered)
    }

    invariant swabbed_get_nothing(old @sections, @sections)

    @step()
  }
}
