// The whole machine. A shear cuts one lump for each section in every cycle, at even steps, and the
// simulation moves from one cut to the next.
import ./cycle { Position, Speed, ticks_per_cycle }
import ./pass { Pass }
import ./section { Section }
import ./setup { Edit, Refusal, SectionCount, Setup }

pub type Machine {
  pub readonly setup: Setup,
  pub readonly sections: List<Section>,
  pub readonly speed: Speed,  // until the next cut
  pub readonly cuts: Int = 0,
} where sections.size == setup.timings.size and cuts >= 0
  // **Every lump counts once.** Each was offered to just one section, which accounts for it.
  claim @cuts == @sections.sum(section => section.tally.offered)

  // **No lump stays forming.** Each one that's held was cut less than two cycles ago.
  claim every section in @sections {
    section.holds_only_recent(position_of(@cuts, @sections.size))
  }

  // **No collisions.** It never runs faster than any lump's pass was checked for.
  claim every section in @sections { section.allows(@speed) }

  // **A stopped section never receives glass.**
  claim every method { stopped_get_nothing(old @sections, @sections) }

spec fn stopped_get_nothing(before: [Section], after: [Section]) -> Bool {
  before.size == after.size and every at, section in before {
    if not section.is_running { after[at].received() == section.received() }
  }
}

pub fn Machine.new(sections: SectionCount) -> Machine {
  setup = Setup(sections)
  Machine { setup, sections: List.filled(sections, Section()), speed: setup.speed }
}

// A new timing starts with each section's next lump, and a new speed with the next cut.
pub fn Machine.change(edit self, edits: [Edit]) {
  // **Whole changes.** One that's refused leaves no trace.
  claim succeeds == (old @setup).accepts(edits)
  claim if fails { identical(self, old self) }
  claim if fails Refusal(reason) { (old @setup).is_refused_for(edits, reason) }
  claim if succeeds { @setup == (old @setup).changed(edits) }

  @setup = @setup.changed(edits)
}

pub fn Machine.set_running(edit self, section: Size, is_running: Bool) {
  require section < @sections.size

  claim @sections[section].is_running == is_running

  @sections[section].set_running(is_running)
}

pub fn Machine.cycles(self) -> Int { @cuts / @sections.size }

pub fn Machine.time_between_cuts(self) -> Duration {
  cycle.time_for(ticks_per_cycle, @speed) / @sections.size
}

// Where the shared cycle stands at a cut.
fn position_of(cut: Int, sections: SectionCount) -> Position {
  require cut >= 0

  // The turns are evenly spaced, to the tick below.
  claim result * sections <= cut * ticks_per_cycle < (result + 1) * sections

  i128(cut) * ticks_per_cycle / sections
}

// Turns to the next cut, and offers that lump to the section whose turn it is.
pub fn Machine.step(edit self) {
  require @cuts < Int.max_value()

  // The clock calls this outside any request, where a panic would end the server.
  claim never panics

  claim @cuts == old @cuts + 1
  claim every at, section in @sections { section.is_running == (old @sections)[at].is_running }

  last_cut = position_of(@cuts, @sections.size)
  position = position_of(@cuts + 1, @sections.size)
  prove last_cut <= position
  for at, edit section in @sections {
    invariant every done in 0..at { @sections[done].holds_only_recent(position) }
    invariant every rest in at..@sections.size { @sections[rest].holds_only_recent(last_cut) }

    section.draw_heat(last_cut, position, @speed)
    prove section.holds_only_recent(last_cut)
    section.finish(position)
    prove section.holds_only_recent(position)
  }

  turn = @cuts % @sections.size
  @cuts += 1
  @sections[turn].offer(Pass {
    caught_at: position,
    timing: @setup.timings[turn],
    top_speed: @setup.speed,
  })

  for edit section in @sections {
    invariant every each in @sections { each.holds_only_recent(position) }

    section.allow_speed(@setup.speed)
  }

  @speed = allowed_speed(@sections, @setup.speed)
}

// A lump that has an older timing may hold the speed down until its pass is over.
fn allowed_speed(sections: [Section], wanted: Speed) -> Speed {
  claim every section in sections { section.allows(result) }

  var speed = wanted
  for section in sections {
    for lump in section.lumps { speed = min(speed, lump.pass.top_speed) }
  }

  speed
}

pub fn Machine.advance(edit self, cycles: Size) {
  claim @cuts == old @cuts + cycles * @sections.size

  // Two cycles later, every lump that was forming has been counted.
  claim if cycles >= 2 {
    every section in @sections {
      every lump in section.lumps { lump.pass.caught_at > position_of(old @cuts, @sections.size) }
    }
  }

  for _ in 0..cycles * @sections.size { @step() }
}
