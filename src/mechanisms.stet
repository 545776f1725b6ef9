// The moving parts of a section, and which of them can hit which. Every section has the same ones.

pub type TravelMs = Int where 1 <= it <= 1_000

// A mechanism rests at home. At its `on` angle it advances to its work, and at its `off` angle it
// retracts. Each stroke takes a fixed time, however fast the machine runs.
pub table Mechanism | advance_ms: TravelMs | retract_ms: TravelMs {
  blank_mold        | 250                  | 250  // closes, to shape the lump into a parison, which is a thick first form
  funnel            | 200                  | 200  // tips the lump that it caught into the blank mold
  baffle            | 200                  | 200  // caps the blank mold
  plunger           | 300                  | 200  // presses the glass against the blank mold
  arm               | 650                  | 500  // swings the parison over to the blow mold
  blow_mold         | 250                  | 250  // closes around the parison
  blow_head         | 150                  | 150  // blows the parison into a bottle
  takeout           | 400                  | 450  // reaches in, and carries the bottle away
}

// `whole` is all the time that a mechanism is away from home: both strokes, and the work between.
pub type Phase = advance | retract | whole
pub data Motion { mechanism: Mechanism, phase: Phase }

// Two motions that need the same space, so that they collide if they ever overlap.
pub data Clearance { a: Motion, b: Motion }

fn advancing(mechanism: Mechanism) -> Motion { Motion { mechanism, phase: :advance } }
fn retracting(mechanism: Mechanism) -> Motion { Motion { mechanism, phase: :retract } }
pub fn away(mechanism: Mechanism) -> Motion { Motion { mechanism, phase: :whole } }
fn apart(a: Motion, b: Motion) -> Clearance { Clearance { a, b } }

const between_mechanisms: List<Clearance> = [
  // The funnel and the baffle take turns on top of the closed blank mold.
  apart(away(:funnel), advancing(:blank_mold)),
  apart(away(:funnel), away(:baffle)),

  // The plunger only enters a mold that's shut and capped.
  apart(away(:plunger), advancing(:baffle)),
  apart(away(:plunger), retracting(:baffle)),
  apart(away(:plunger), retracting(:blank_mold)),

  // The arm swings through both sides of the section.
  apart(away(:arm), away(:blank_mold)),
  apart(away(:arm), away(:funnel)),
  apart(away(:arm), away(:baffle)),
  apart(away(:arm), away(:plunger)),
  apart(away(:arm), away(:blow_head)),
  apart(away(:arm), away(:takeout)),

  // The blow mold closes while the arm holds the parison still.
  apart(advancing(:arm), away(:blow_mold)),
  apart(retracting(:arm), advancing(:blow_mold)),

  // The blow head sits on the closed blow mold, and the takeout reaches into the open one.
  apart(away(:blow_head), advancing(:blow_mold)),
  apart(away(:blow_head), retracting(:blow_mold)),
  apart(away(:takeout), away(:blow_mold)),
  apart(away(:takeout), away(:blow_head)),
]

// A mechanism also has to finish one stroke before it begins the other.
pub const clearances: List<Clearance> = between_mechanisms
  + Mechanism.all.map(mechanism => apart(advancing(mechanism), retracting(mechanism)))
