# Reviews

## 2027-01-09, at 12d6adc: one small bug
This looked where the review below didn't, again on the built server.

### Bug: the number of sections can decide whether a bottle cracks
On a fresh machine with `--manual`, send

    SET speed=10.7 all.blank_mold.cooling=300 all.blow_mold.cooling=230
    ADVANCE 1000
    REPORT
    WINDOW

| `--sections` | Section 1 in REPORT | WINDOW |
|-|-|-|
| 2 | `bottles=167 slumped=0 cracked=832` | `slowest=10.8` |
| 6 | `bottles=173 slumped=0 cracked=826` | `slowest=10.8` |
| 9, 10 or 12 | `bottles=999 slumped=0 cracked=0` | `slowest=10.7` |

With 7 sections, all set alike, HEAT shows `last=bottle` for sections 3 and 7, and `last=cracked`
for the other five.

**The right answer** is the same for every size of machine, by rule 6 in NOTES.md: the same timing,
cooling and speeds give a section the same heat, however many others there are. A separate model has
this glass settle at 649.9996 °C, which is under 650, so it cracks, and the slowest good speed is
10.8.

It's rare, and was only seen this close to a limit. Of 8,851 coolings with the starting angles, this
was the only one for which WINDOW differed among 1, 2, 6 and 12 sections. On each machine, WINDOW
and FORECAST still agreed with what that machine did.

### What else was tried, with no fault found
- 6,000 odd timings, with speeds of 1 to 20, motions that touch, and the arm as late as 359.9°.
  LIMIT, CLEARANCES and 60,000 CHECKs agreed with a model written from README.md's tables.
- 7,200 live changes among such timings, on 2 to 12 sections. The counts and HEAT's kilojoules added
  up, the set speed was reached, and FORECAST's counts came true.
- 400 WINDOWs with such timings and extreme coolings, against a FORECAST at every speed and a real
  run at each end.
- The real clock for 30 minutes, after thousands of quick changes of speed, and on one busy core.
- 3,000 clients at once, a full server, 114,000 requests on one connection, the limits of 30 seconds
  and 30 minutes, a mistyped command in a long script, bad options, and a port that's in use.

### For the owner to decide
The five questions below still stand. These two follow README.md, but could surprise someone who's
swabbing.

1. **ADVANCE uses up a swab, even when the machine runs by the clock.** One client sent `SWAB 1 20`,
   which should keep glass out for two minutes. Another sent `ADVANCE 21`, and the section had glass
   again within 5 ms. Should ADVANCE need `--manual`?
2. **`swabbing` doesn't mean that the section is empty.** With 2 sections, after `ADVANCE 100` and
   `SWAB 1 1`, REPORT shows `swabbing` with `forming=1`. A cycle later it shows `forming=0`, but
   already says `running`. So a swab of one lump never shows as both `swabbing` and empty.

## 2027-01-09, at 74edcc3: no bug found
All of this was tried on the built server, over TCP.

- 200 runs of 299 cuts on one section, among random timings, speeds, coolings, stops and swabs.
  A separate model, in seconds, agreed with HEAT and with REPORT's states and rejects at every cut,
  and found no strokes that overlapped.
- 600 random changes on 2 to 12 sections, with stops and swabs under way. FORECAST's counts and
  settled figures came true. For 200 of them, WINDOW agreed with a FORECAST at every speed.
- Odd numbers and text, lines of 8,191 to 8,193 bytes, a SET that's cut short or stalls, and an HTTP
  request. Nothing that was refused or cut short changed the machine.
- 20 clients swabbing, setting and advancing at once, a client that never reads its replies, the
  clock through a change of speed and a paused process, and a shutdown while busy.

### For the owner to decide
These follow README.md and NOTES.md or aren't likely in use, but could hurt a user.

1. **SWAB on a stopped section answers `OK 0` and does nothing.** After `STOP 1`, `SWAB 1 3` and
   `ADVANCE 5`, section 1 is still `stopped`, and it diverts every lump until START. The engineer
   gets the same reply as for a real swab, and may walk away expecting it to run again. This is the
   open question in NOTES.md. Should it be an error?
2. **A restart forgets stops and swabs, along with the settings.** A section that was stopped caught
   glass about a second after the server came back. Anyone who can connect can also START it. You've
   accepted that nothing is saved and that there's no sign-in, but that was before SWAB.
3. **ADVANCE holds up everyone else.** With 12 sections, a FORECAST that was sent just after 100
   clients had each sent `ADVANCE 1000` took 3 s, where rule 11 says one. Behind a single client
   that sent them nonstop, it took 0.06 s.
4. **A blank line ends a script.** `STATUS`, a blank line and `STOP 1` get STATUS's reply and
   `ERR unknown`, and the section isn't stopped.
5. **A slowdown can divert a lump that would have fitted,** as you've accepted. With 2 sections,
   `SET 2.arm.off=335 2.blow_head.on=10 2.blank_mold.on=5`, `ADVANCE 1`,
   `SET speed=5 2.blank_mold.on=0` and `ADVANCE 3` divert one of section 2's.
