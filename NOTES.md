# Notes

## What must always hold
1. No two mechanisms ever collide: not across the end of the cycle, and not while a change is
   taking effect.
2. A change is made whole or not at all: a refused one leaves the cooling, the angles and the speed
   as they were. One that's safe and in working order isn't refused, whatever it does to the glass.
3. The fastest speed that LIMIT reports can be set, and nothing faster can.
4. A section that's stopped or being swabbed never receives glass. Only START ends a stop, and the
   end of a swab never does. A SWAB that answers `OK 0` has started a swab, which changes no setting
   and diverts no other section's lumps.
5. Every lump becomes one bottle, one reject or one diverted lump. None is lost or counted twice,
   and none is left forming.
6. Glass that's left too hot is reported as slumped, and glass that's chilled too far as cracked,
   under the section that formed it. The same timing, cooling, speeds and stops give a section the
   same heat, to within a millionth of a degree, whatever its number and however many others there
   are.
7. The machine reaches the speed that's set, and the clock turns it at the speed that it shows.
8. A new cooling starts at its section's own next turn, even if that lump is diverted. It never
   diverts a lump or delays a speed.
9. FORECAST and WINDOW change nothing, and the machine then does what they said: the same counts,
   and the same outcome once it has settled. Every speed from WINDOW's `slowest` to its `fastest`
   can be set and settles to good bottles in every section, and no other speed does both.
10. FORECAST and WINDOW answer within a second with 12 sections, and the clock keeps time meanwhile.
    That second doesn't count time spent waiting behind other clients' ADVANCEs.
11. A number is either taken as the plain number that was written, or refused with nothing changed.
    A setting's value may begin or end with its point, as in `.5` and `10.`, and zeros at its end
    don't count as decimal places, so `100.20` is 100.2. A section, or a number of lumps or cycles,
    is written in digits alone, so `3.0` is refused.

## Other rules
- Every section starts out running, with empty molds at 450 °C.
- Mechanisms of different sections never meet. Within a section, two motions that only touch, with
  one ending as the other starts, don't collide.
- The blank mold can't start closing before 0°. The blank side's events and `arm.on` have to come
  before 360°, when the next lump arrives.
- Only the end result of a change is checked. If it sets something twice, the later value wins.
- A change is read from left to right, and is refused for the first thing in it that isn't valid,
  ahead of any collision.
- A stopped section's timing is still checked, and still counts toward the fastest speed.
- Stopping a stopped section, or starting a running one that isn't being swabbed, succeeds and does
  nothing.
- A lump that a change of timing would have diverted anyway still counts as one of a swab's.
- A lump is judged before its temperatures are rounded, so one that shows 650 °C may have cracked.
  One that's harmed twice counts under the first harm.
- REPORT and HEAT show the machine as it was at the last cut, and FORECAST counts on from there. If
  another client changes the machine while FORECAST or WINDOW works, its answer leaves that out.
- ADVANCE doesn't hold up the clock. If it brings in a new speed, the rest of the way to the next cut
  is turned at that speed.
- A line isn't run unless its line feed arrives. One that isn't UTF-8 gets `ERR unknown`.
- The connection is closed after 30 minutes of silence, or if a line takes over 30 seconds to
  arrive. A blank line breaks the silence.
