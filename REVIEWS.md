# Reviews

## 2027-01-09, at 74edcc3: no bug found
All of this was tried on the built server, over TCP.

- 200 runs of 299 cuts on one section, among random timings, speeds, coolings, stops and swabs.
  A separate model, in seconds, agreed with HEAT and with REPORT's states and rejects at every cut,
  and found no strokes that overlapped.
- 600 random changes on 2 to 12 sections, with stops and swabs under way. FORECAST's counts and
  settled figures came true. For 200 of them, WINDOW agreed with a FORECAST at every speed.
- Odd numbers and text, lines of 8,191 to 8,193 bytes, a SET that's cut short or stalls, and an HTTP
  request. Nothing that was refused or cut short changed the machine.
- 20 clients swabbing, setting and advancing at once, a client that never reads its replies, the
  clock through a change of speed and a paused process, and a shutdown while busy.

### For the owner to decide
These follow README.md and NOTES.md or aren't likely in use, but could hurt a user.

1. **SWAB on a stopped section answers `OK 0` and does nothing.** After `STOP 1`, `SWAB 1 3` and
   `ADVANCE 5`, section 1 is still `stopped`, and it diverts every lump until START. The engineer
   gets the same reply as for a real swab, and may walk away expecting it to run again. This is the
   open question in NOTES.md. Should it be an error?
2. **A restart forgets stops and swabs, along with the settings.** A section that was stopped caught
   glass about a second after the server came back. Anyone who can connect can also START it. You've
   accepted that nothing is saved and that there's no sign-in, but that was before SWAB.
3. **ADVANCE holds up everyone else.** With 12 sections, a FORECAST that was sent just after 100
   clients had each sent `ADVANCE 1000` took 3 s, where rule 11 says one. Behind a single client
   that sent them nonstop, it took 0.06 s.
4. **A blank line ends a script.** `STATUS`, a blank line and `STOP 1` get STATUS's reply and
   `ERR unknown`, and the section isn't stopped.
5. **A slowdown can divert a lump that would have fitted,** as you've accepted. With 2 sections,
   `SET 2.arm.off=335 2.blow_head.on=10 2.blank_mold.on=5`, `ADVANCE 1`,
   `SET speed=5 2.blank_mold.on=0` and `ADVANCE 3` divert one of section 2's.
