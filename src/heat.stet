// The heat that leaves a lump, and what that does to the bottle.
//
// The glass and each mold have one temperature apiece, and heat flows in proportion to the
// difference. Glass warms the molds and cooling air chills them, so they settle over some minutes.
import ./cycle { Tenths }

const air_celsius = 30.0
const cut_celsius = 1_150.0
const preheated_celsius = 450.0

// In joules for each degree. A lump weighs about 120 g.
const glass_capacity = 150.0
const mold_capacity = 2_500.0

// In watts for each degree of difference.
const glass_to_air = 3.0
const mold_to_air = 10.5  // with its cooling at 100%

// `conductance` is the watts that a mold draws from the glass for each degree of difference. The
// glass has to leave it between `coldest` and `hottest`: stiff enough to keep its shape, but not so
// chilled that it cracks.
pub table Mold | conductance: F64 | coldest: F64 | hottest: F64 {
  blank_mold   | 24.0             | 880.0        | 1_010.0
  blow_mold    | 40.0             | 650.0        | 780.0
}

// Whatever is kept for each of a section's two molds.
pub data PerMold<T> { blank_mold: T, blow_mold: T }

pub fn PerMold.of(self, mold: Mold) -> edit T {
  match mold {
    :blank_mold => @blank_mold
    :blow_mold => @blow_mold
  }
}

pub fn both_molds<T: Plain>(value: T) -> PerMold<T> {
  PerMold { blank_mold: value, blow_mold: value }
}

pub type Outcome = bottle | slumped | cracked

// What's drawing heat from the glass.
pub type Contact = air | mold(Mold)

// A percentage of the usual rate at which a mold loses heat to the air.
pub type Percent = Tenths where 20 <= it <= 300

pub type Cooling = PerMold<Percent>

pub const standard_cooling: Cooling = both_molds(100)

pub data Molds {
  celsius: PerMold<F64> = both_molds(preheated_celsius),
  cooling: Cooling = standard_cooling,
}

// Cools a mold that no glass is pressed or blown against.
pub fn Molds.cool_idle(edit self, mold: Mold, seconds: F64) {
  share = share_lost(cooling_rate(@cooling.of(mold)), seconds)
  edit celsius = @celsius.of(mold)
  celsius -= (celsius - air_celsius) * share
}

// How fast a mold's temperature falls toward the air's, as a share of the difference each second.
fn cooling_rate(cooling: Percent) -> F64 {
  mold_to_air / mold_capacity * (F64(cooling.units) / 1_000.0)
}

pub data Glass {
  celsius: F64 = cut_celsius,
  parison_celsius: F64 = cut_celsius,  // when it last touched the blank mold
  air_joules: F64 = 0.0,
  mold_joules: PerMold<F64> = both_molds(0.0),
}

// This also covers what the air draws from the mold that the glass touches, but not from the other.
pub fn Glass.cool(edit self, contact: Contact, seconds: F64, edit molds: Molds) {
  match contact {
    :air => {
      drop = (@celsius - air_celsius) * share_lost(glass_to_air / glass_capacity, seconds)
      @celsius -= drop
      @air_joules += drop * glass_capacity
    }
    :mold(mold) => {
      @mold_joules.of(mold) += exchange(
        edit @celsius,
        edit molds.celsius.of(mold),
        mold.conductance,
        molds.cooling.of(mold),
        seconds,
      )
      if mold is :blank_mold { @parison_celsius = @celsius }
    }
  }
}

// Moves heat from the glass to a mold, and from the mold to the air, and returns the joules that
// left the glass. This is exact for any length of time, so it doesn't matter where the cuts divide
// it.
fn exchange(
  edit glass_celsius: F64,
  edit mold_celsius: F64,
  conductance: F64,
  cooling: Percent,
  seconds: F64,
) -> F64 {
  glass_rate = conductance / glass_capacity
  air_rate = cooling_rate(cooling)

  // The heat above the air's temperature is in two parts, which each decay at a rate of their own.
  // The fast one is the glass and the mold evening out, and the slow one is both cooling together.
  sum = glass_rate + conductance / mold_capacity + air_rate
  spread = (sum * sum - 4.0 * glass_rate * air_rate).sqrt()
  fast_rate = (sum + spread) / 2.0
  slow_rate = (sum - spread) / 2.0

  // These are the glass's degrees in each part. Between them, they give the rate that it's cooling
  // at now.
  excess = glass_celsius - air_celsius
  fast = (glass_rate * (glass_celsius - mold_celsius) - slow_rate * excess) / spread
  slow = excess - fast

  fast_drop = fast * share_lost(fast_rate, seconds)
  slow_drop = slow * share_lost(slow_rate, seconds)
  glass_celsius -= fast_drop + slow_drop

  // In each part, the mold is as much cooler than the glass as it takes to draw heat at that rate.
  mold_celsius -= fast_drop * (1.0 - fast_rate / glass_rate)
  mold_celsius -= slow_drop * (1.0 - slow_rate / glass_rate)
  (fast_drop + slow_drop) * glass_capacity
}

// How much of a difference in temperature is gone after some time.
fn share_lost(rate_per_second: F64, seconds: F64) -> F64 {
  1.0 - (-rate_per_second * seconds).exp()
}

// What glass that has left the blow mold has become. The first harm done to it is the one that
// counts.
pub fn Glass.outcome(self) -> Outcome {
  // **Rejects.** These are README.md's figures, written out so that a slip in Mold is noticed.
  claim (result == :slumped)
    == (@parison_celsius > 1_010.0 or (not (@parison_celsius < 880.0) and @celsius > 780.0))
  claim (result == :cracked)
    == (@parison_celsius < 880.0 or (not (@parison_celsius > 1_010.0) and @celsius < 650.0))

  @harm()?.outcome else :bottle
}

// `mold` is the one that the glass left too hot or too cold.
pub data Harm { outcome: Outcome, mold: Mold }

pub fn Glass.harm(self) -> Harm? {
  // The blank mold comes first, so it's named whenever the parison was too hot or too cold.
  claim if result is some(harm) {
    harm.outcome != :bottle
      and (harm.mold == :blank_mold) == (@parison_celsius < 880.0 or @parison_celsius > 1_010.0)
  }

  Mold.blank_mold.harm(@parison_celsius) else Mold.blow_mold.harm(@celsius)
}

// What's wrong with glass that leaves this mold at a temperature.
fn Mold.harm(self, celsius: F64) -> Harm? {
  if celsius > @hottest { return Harm { outcome: :slumped, mold: self } }
  if celsius < @coldest { return Harm { outcome: :cracked, mold: self } }
  none
}
