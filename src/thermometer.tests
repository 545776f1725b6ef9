// A slow model of one section's heat, which adds up each flow a millisecond at a time. It shares no
// code or figures with the machine.

// The degrees after a lump is caught at which it meets and leaves each mold.
pub data Contacts {
  pressed: Int = 76,
  released: Int = 178,
  blown: Int = 316,
  formed: Int = 360 + 74,
}

// Some cycles at a steady speed. A lump is caught in each, `first_catch` degrees after it begins.
pub data Shift { speed: Int, cycles: Int, first_catch: Int, contacts: Contacts = Contacts {} }

data ModelLump {
  celsius: F64 = 1_150.0,
  parison_celsius: F64 = 0.0,
  blank_joules: F64 = 0.0,
  blow_joules: F64 = 0.0,
  air_joules: F64 = 0.0,
}

// The joules that flow in a millisecond.
fn flow(watts_a_degree: F64, from_celsius: F64, to_celsius: F64) -> F64 {
  watts_a_degree * (from_celsius - to_celsius) / 1_000.0
}

// What HEAT should show at the end of a shift.
pub fn readings(shift: Shift) -> List<(Text, F64)> {
  Contacts { pressed, released, blown, formed } = shift.contacts
  var lumps = List.filled(shift.cycles, ModelLump {}), blank = 450.0, blow = 450.0
  for ms in 0..shift.cycles * 60_000 / shift.speed {
    degrees = (2 * ms + 1) * shift.speed * 3 / 1_000  // halfway through this millisecond
    blank -= flow(10.5, blank, 30.0) / 2_500.0
    blow -= flow(10.5, blow, 30.0) / 2_500.0

    for number, edit lump in lumps {
      angle = degrees - shift.first_catch - number * 360
      if pressed <= angle < released {
        joules = flow(24.0, lump.celsius, blank)
        blank += joules / 2_500.0
        lump.blank_joules += joules
        lump.celsius -= joules / 150.0
        lump.parison_celsius = lump.celsius
      } else if blown <= angle < formed {
        joules = flow(40.0, lump.celsius, blow)
        blow += joules / 2_500.0
        lump.blow_joules += joules
        lump.celsius -= joules / 150.0
      } else if 0 <= angle < formed {
        joules = flow(3.0, lump.celsius, 30.0)
        lump.air_joules += joules
        lump.celsius -= joules / 150.0
      }
    }
  }

  // A lump is out when the takeout is home, which at 10 cycles a minute is after 527 degrees.
  last = lumps[(shift.cycles * 360 - shift.first_catch - 527) / 360]
  [
    ("blank_mold_c", blank),
    ("blow_mold_c", blow),
    ("parison_c", last.parison_celsius),
    ("bottle_c", last.celsius),
    ("blank_kj", last.blank_joules / 1_000.0),
    ("blow_kj", last.blow_joules / 1_000.0),
    ("air_kj", last.air_joules / 1_000.0),
  ]
}
