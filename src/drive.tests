// Runs the clock beside random commands, and compares the machine with a model of how far it should
// have turned. There's no network here, so each command comes at exactly the time that's meant.
import random
import ./cycle { Tenths }
import ./machine { Machine }
import ./setup { SectionCount }

// `cuts` includes the part of the way to the next one. Speeds are in tenths.
data Odometer { sections: Int, cuts: F64 = 0.0, speed: Int = 100, set_speed: Int = 100 }

// With the standard timing, the set speed always starts at the next cut.
fn Odometer.turn_for_a_millisecond(edit self) {
  before = @cuts
  @cuts += F64(@speed * @sections) / 600_000.0
  if @cuts.floor() > before.floor() {
    @cuts = @cuts.floor() + (@cuts - @cuts.floor()) * F64(@set_speed) / F64(@speed)
    @speed = @set_speed
  }
}

// Waits at least this long, and on until no cut is near enough to race with a command.
fn Odometer.wait(edit self, ms: Int) {
  var waited = 0
  while waited < ms or not (0.01 < @cuts - @cuts.floor() < 0.99) {
    @turn_for_a_millisecond()
    waited += 1
  }

  _ = tasks.sleep(Duration.from_ms(waited))
}

fn give_random_commands(edit rng: random.Rng, sections: SectionCount) {
  var odometer = Odometer { sections }
  for _ in 0..20 {
    odometer.wait(rng.below(10_000))
    (speed, cuts) = shared_state.read(Shared, machine => (machine.speed, machine.cuts))
    expect speed.units == odometer.speed
    expect F64(cuts) == odometer.cuts.floor()

    if rng.below(3) != 0 {
      odometer.set_speed = 10 + rng.below(124)
      _ = commands.run(:set([:speed(Tenths.units(odometer.set_speed))]))
    }

    if rng.below(2) == 0 {
      _ = commands.run(:advance(1))
      odometer.cuts += F64(sections)
      odometer.speed = odometer.set_speed
    }
  }
}

test "whatever is set or advanced, the machine turns at the speed that it shows" {
  sections = each(1..=12)
  var rng = random.new(each(0..10) * 12 + sections)
  with Shared = shared_state.new(Machine(sections)) {
    tasks.cancel_when(() => give_random_commands(edit rng, sections), run)
  }
}
