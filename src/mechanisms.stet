// The moving parts of a section. Every section has the same ones.

pub type TravelMs = Int where 1 <= it <= 1_000

// A mechanism rests at home. At its `on` angle it advances to its work, and at its `off` angle it
// retracts. Each stroke takes a fixed time, however fast the machine runs.
pub table Mechanism | advance_ms: TravelMs | retract_ms: TravelMs {
  blank_mold        | 250                  | 250  // closes, to shape the lump into a parison, which is a thick first form
  funnel            | 200                  | 200  // tips the lump that it caught into the blank mold
  baffle            | 200                  | 200  // caps the blank mold
  plunger           | 300                  | 200  // presses the glass against the blank mold
  arm               | 650                  | 500  // swings the parison over to the blow mold
  blow_mold         | 250                  | 250  // closes around the parison
  blow_head         | 150                  | 150  // blows the parison into a bottle
  takeout           | 400                  | 450  // reaches in, and carries the bottle away
}
