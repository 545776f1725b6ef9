# Notes

## Open questions
SPEC.md is a brief, so these were decided without the owner.
- **Which mechanisms are there, and which can hit which?** Each section has the eight of a
  press-and-blow machine. Their travel times and clearances are plausible, but aren't any real
  machine's, and nor are the figures for heat. Mechanisms of different sections never meet.
- **What if the old timing and the new are both safe, but going from one to the other isn't?** The
  change is accepted, and the section lets a lump go by, as diverted, until the way is clear.
- **After a slowdown, should a lump's strokes be planned again for the lower speed?** They aren't,
  which errs on the safe side. A change of timing just then may divert a lump that would have
  fitted, and a lump may be counted late. The alternative is to track each stroke in seconds.
- **What about a timing that has no collision, but can't make a bottle,** such as one that blows
  before the mold has closed? It's refused too, with a different word.
- **Does a stop freeze a section?** No. It catches nothing more, but finishes the glass that it has.
- **Is anything saved, and who may connect?** Nothing is saved, and there's no sign-in.

## What must always hold
1. No two mechanisms ever collide: not across the end of the cycle, and not while a change is
   taking effect.
2. A change is made whole or not at all, and one that's safe and in working order isn't refused.
3. The fastest speed that's reported is one that I can set, and nothing faster is.
4. A stopped section never receives glass.
5. Every lump becomes one bottle, one reject or one diverted lump. None is lost or counted twice,
   and none is left forming.
6. Glass that's left too hot is reported as slumped, and glass that's chilled too far as cracked,
   under the section that formed it. The same timing, speeds and stops give a section the same heat,
   however many others there are.
7. The machine reaches the speed that's set, and the clock turns it at the speed that it shows.

## Other rules
- Two motions that only touch, with one ending as the other starts, don't collide.
- Only the end result of a change is checked. If it sets something twice, the later value wins.
- A stopped section's timing is still checked, and still counts toward the fastest speed.
- If a change has several faults, the lowest section's is named, and there a collision comes first.
- The blank side's events and `arm.on` have to come before 360°, when the next lump arrives.
- The fastest speed only considers collisions. Bottles may slump well below it.
- A lump that's harmed twice counts under the first harm.
- REPORT and HEAT show the machine as it was at the last cut.
- A lump is judged before its temperatures are rounded, so one that shows 650 °C may have cracked.
- Every section starts out running, with empty molds at 450 °C.
- ADVANCE doesn't hold up the clock. If it brings in a new speed, the rest of the way to the next cut
  is turned at that speed.
- Stopping a stopped section, or starting a running one, succeeds and does nothing.
- A blank line isn't a command, so it closes the connection. So do 30 minutes of silence, and a line
  that takes over 30 seconds to arrive.
