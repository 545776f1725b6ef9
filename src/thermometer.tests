// A slow model of one section's heat, which adds up each flow a millisecond at a time. It shares no
// code or figures with the machine.

// The degrees after a lump is caught at which it meets and leaves each mold.
pub data Contacts {
  pressed: Int = 76,
  released: Int = 178,
  blown: Int = 316,
  formed: Int = 360 + 74,
}

// A machine's first cycles, as one of its sections sees them. The speed is set at the start, so it
// takes over from 10 cycles a minute at the first cut. So is the cooling, which takes over from
// 100% at the section's first turn. Sections count from 1.
pub data Shift {
  sections: Int,
  section: Int = 1,
  speed: Int,
  cycles: Int,
  contacts: Contacts = Contacts {},
  blank_percent: Int = 100,
  blow_percent: Int = 100,
}

data ModelLump {
  celsius: F64 = 1_150.0,
  parison_celsius: F64 = 0.0,
  blank_joules: F64 = 0.0,
  blow_joules: F64 = 0.0,
  air_joules: F64 = 0.0,
}

// The joules that flow in a millisecond.
fn flow(watts_a_degree: F64, from_celsius: F64, to_celsius: F64) -> F64 {
  watts_a_degree * (from_celsius - to_celsius) / 1_000.0
}

// What HEAT should show at the end of a shift.
pub fn readings(shift: Shift) -> List<(Text, F64)> {
  Contacts { pressed, released, blown, formed } = shift.contacts
  var lumps = List.filled(shift.cycles, ModelLump {}), blank = 450.0, blow = 450.0
  first_cut = 360.0 / F64(shift.sections)
  first_catch = first_cut * F64(shift.section)
  end = 360.0 * F64(shift.cycles)
  var turned = 0.0
  while turned < end {
    step = 0.006 * if turned < first_cut { 10.0 } else { F64(shift.speed) }
    degrees = turned + step / 2.0  // halfway through this millisecond
    turned += step
    (blank_percent, blow_percent) = if degrees < first_catch {
      (100, 100)
    } else {
      (shift.blank_percent, shift.blow_percent)
    }

    blank -= flow(0.105 * F64(blank_percent), blank, 30.0) / 2_500.0
    blow -= flow(0.105 * F64(blow_percent), blow, 30.0) / 2_500.0

    for number, edit lump in lumps {
      angle = degrees - first_catch - 360.0 * F64(number)
      if F64(pressed) <= angle < F64(released) {
        joules = flow(24.0, lump.celsius, blank)
        blank += joules / 2_500.0
        lump.blank_joules += joules
        lump.celsius -= joules / 150.0
        lump.parison_celsius = lump.celsius
      } else if F64(blown) <= angle < F64(formed) {
        joules = flow(40.0, lump.celsius, blow)
        blow += joules / 2_500.0
        lump.blow_joules += joules
        lump.celsius -= joules / 150.0
      } else if 0.0 <= angle < F64(formed) {
        joules = flow(3.0, lump.celsius, 30.0)
        lump.air_joules += joules
        lump.celsius -= joules / 150.0
      }
    }
  }

  // A lump is out when the takeout is home, which is 450 ms after 500 degrees.
  is_out_after = first_catch + 500.0 + 450.0 * 0.006 * F64(shift.speed)
  last = lumps[((end - is_out_after) / 360.0).to_int() else panic("it's a number")]
  [
    ("blank_mold_c", blank),
    ("blow_mold_c", blow),
    ("parison_c", last.parison_celsius),
    ("bottle_c", last.celsius),
    ("blank_kj", last.blank_joules / 1_000.0),
    ("blow_kj", last.blow_joules / 1_000.0),
    ("air_kj", last.air_joules / 1_000.0),
  ]
}
