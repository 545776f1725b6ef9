# Glass bottle forming machine
This program simulates a machine that forms perfume bottles, so that engineers can try changes to
its timing, speed and cooling while it runs. They send it commands over TCP. It refuses the whole of
any change that would make two mechanisms collide. It also tracks the heat that's drawn from each
lump of glass, reports slumped and cracked bottles by section, and can say what a change would do to
the glass before the change is made.

## Running it
Build the server, and start it:

    stet build
    tmp/main --listen 127.0.0.1:7000 --manual --sections 2

The machine has from 1 to 12 identical sections, and 6 if you leave out `--sections`. With
`--manual`, it only moves when it's told to ADVANCE. Without that flag, it runs in real time.

Anyone who can reach the address can change the machine. Nothing is saved, so a restart forgets
stops and swabs, along with the settings, and every section takes glass again.

## A session
Start the server as above, and connect with a client such as `nc 127.0.0.1 7000`. Type the lines
that are marked `>`, without the mark. This session asks how fast the machine could run, tries three
changes, runs 50 cycles, and looks at the bottles.

    > LIMIT
    OK 2
    fastest=13.3
    beyond: collision section=1 at=252.0 arm.advance blow_mold
    > SET speed=11 2.arm.on=190
    ERR collision section=2 at=190.0 arm blank_mold
    > SET 1.blow_head.on=10 1.arm.off=335
    ERR collision section=1 at=0.0 arm blank_mold
    > SET speed=11 2.blow_head.on=0
    OK 0
    > ADVANCE 50
    OK 0
    > REPORT
    OK 3
    1 running lumps=50 bottles=49 slumped=0 cracked=0 diverted=0 forming=1
    2 running lumps=50 bottles=0 slumped=48 cracked=0 diverted=0 forming=2
    total lumps=100 bottles=49 slumped=48 cracked=0 diverted=0 forming=3
    > HEAT
    OK 2
    1 blank_mold_c=435 blow_mold_c=476 last=bottle parison_c=973 bottle_c=761 blank_kj=22.7 blow_kj=26.0 air_kj=9.6
    2 blank_mold_c=430 blow_mold_c=394 last=slumped parison_c=973 bottle_c=787 blank_kj=22.8 blow_kj=20.3 air_kj=11.4

The first SET is refused because section 2's arm would start before its blank mold is open, so the
speed isn't changed either. The second is refused because the arm would still be swinging back past
360°, as the next cycle begins. The third is safe, but section 2 now blows too late to cool its
bottles.

## Reaching 13.3
LIMIT allows 13.3 cycles a minute, but the bottles would slump. WINDOW shows the speeds that make
good bottles, and FORECAST shows what a change would do. Restart the server in the same way:

    > WINDOW
    OK 3
    slowest=7.9 fastest=11.6
    below: cracked section=1 blow_mold
    beyond: slumped section=1 blow_mold
    > WINDOW all.blow_mold.cooling=200
    OK 3
    slowest=9.5 fastest=13.3
    below: cracked section=1 blow_mold
    beyond: collision section=1 at=252.0 arm.advance blow_mold
    > FORECAST speed=13.3 all.blow_mold.cooling=200
    OK 2
    1 settles=bottle parison_c=1001 bottle_c=766 bottles=85 slumped=14 cracked=0 diverted=0
    2 settles=bottle parison_c=1001 bottle_c=766 bottles=85 slumped=13 cracked=0 diverted=0
    > SET all.blow_mold.cooling=200
    OK 0
    > ADVANCE 30
    OK 0
    > FORECAST speed=13.3
    OK 2
    1 settles=bottle parison_c=1001 bottle_c=766 bottles=100 slumped=0 cracked=0 diverted=0
    2 settles=bottle parison_c=1001 bottle_c=766 bottles=100 slumped=0 cracked=0 diverted=0
    > SET speed=13.3
    OK 0
    > ADVANCE 100
    OK 0
    > REPORT
    OK 3
    1 running lumps=130 bottles=129 slumped=0 cracked=0 diverted=0 forming=1
    2 running lumps=130 bottles=128 slumped=0 cracked=0 diverted=0 forming=2
    total lumps=260 bottles=257 slumped=0 cracked=0 diverted=0 forming=3

Twice the air on the blow molds opens the window up to the limit. Changing both at once would slump
27 bottles while the molds cooled down. The present speed of 10 is in the new window too, so the
engineer turns up the air first, and speeds up once FORECAST shows no rejects.

## Swabbing
A section has to go without glass while its molds are oiled, which is called swabbing. Restart the
server in the same way:

    > ADVANCE 100
    OK 0
    > SWAB 1 3
    OK 0
    > ADVANCE 2
    OK 0
    > REPORT
    OK 3
    1 swabbing lumps=102 bottles=100 slumped=0 cracked=0 diverted=2 forming=0
    2 running lumps=102 bottles=100 slumped=0 cracked=0 diverted=0 forming=2
    total lumps=204 bottles=200 slumped=0 cracked=0 diverted=2 forming=2
    > ADVANCE 11
    OK 0
    > REPORT
    OK 3
    1 running lumps=113 bottles=109 slumped=0 cracked=0 diverted=3 forming=1
    2 running lumps=113 bottles=111 slumped=0 cracked=0 diverted=0 forming=2
    total lumps=226 bottles=220 slumped=0 cracked=0 diverted=3 forming=3

Section 1 finishes the glass that it has, lets three lumps go by, and then takes glass again by
itself. Its molds cool as any empty molds do, so a long swab may crack the next bottles. Changes of
timing, cooling and speed are checked and taken up as usual meanwhile.

A section that's `swabbing` may still hold glass, and only `forming=0` shows that it's empty. A swab
is counted in lumps and not in seconds, so ADVANCE uses it up, even when the machine runs by the
clock.

A second SWAB replaces the number still to be skipped, and START ends a swab early. A section that's
stopped, before a swab or during it, stays stopped until START, and SWAB is refused meanwhile.

## The machine
A shear cuts one lump for each section in every cycle, and the sections take turns at even steps. A
section's angles count from its own turn, so all of them can use the same numbers. The travel times,
clearances and figures for heat are plausible, but aren't any real machine's.

Each mechanism advances at its `on` angle and retracts at its `off` angle. A stroke takes a fixed
time, so it covers more degrees as the speed goes up. They start with these angles, at 10 cycles a
minute:

| Mechanism | What it does | on | off | Must not overlap |
|-|-|-:|-:|-|
| `blank_mold` | closes, to shape a thick first form, the parison | 0 | 178 | |
| `funnel` | tips in the lump that it caught at 0° | 22 | 40 | the blank mold's closing, the baffle |
| `baffle` | caps the blank mold | 58 | 178 | |
| `plunger` | presses the glass | 76 | 160 | the baffle's strokes, the blank mold's opening |
| `arm` | swings the parison to the blow mold | 200 | 274 | any other but the blow mold |
| `blow_mold` | closes around the parison | 252 | 74 | the arm's advance, and as it closes, the arm's return |
| `blow_head` | blows the bottle | 316 | 60 | the blow mold's strokes |
| `takeout` | carries the bottle away | 96 | 140 | the blow mold, the blow head |

A mechanism also has to finish one stroke before it starts the other. And each lump's steps have to
be in working order, which may run on into the next cycle once the arm has started:

    blank_mold.on, funnel.on, funnel.off, baffle.on, plunger.on, plunger.off,
    baffle.off and blank_mold.off (either may be first), arm.on, blow_mold.on, arm.off,
    blow_head.on, blow_head.off, blow_mold.off, takeout.on, takeout.off

**Live changes.** A lump keeps the timing that it was caught with. If the new timing would run into
a lump that has the old one, the section diverts lumps until that one is out of the way. A new speed
starts at the next cut, but a higher one waits for any lumps whose old timing can't take it.

A lump's strokes are planned for the highest speed that it has been allowed, and a slowdown doesn't
shorten that plan. So just after one, a lump may be counted late, or one may be diverted that would
have fitted.

**Heat.** Glass is cut at 1,150 °C. It loses heat to the blank mold from `plunger.on` to
`blank_mold.off`, to the blow mold from `blow_head.on` to `blow_mold.off`, and otherwise to the air.
It has to leave the blank mold at 880 to 1,010 °C and the blow mold at 650 to 780 °C. Hotter glass
slumps, and colder glass cracks. The glass warms the molds, so a section that has been stopped for
long cracks its first bottles.

Sections with the same timing, cooling and speed settle to the same temperatures, to within a
millionth of a degree, whatever their number and the size of the machine. HEAT's figures for their
molds still differ, since it shows each section at a different point of its own cycle.

**Cooling.** Each mold's cooling scales the rate at which it loses heat to the air, with or without
glass in it, and starts at 100%. A new cooling starts at the section's own next turn, even if that
lump is diverted, and acts on glass that's already in the section. It never diverts a lump or delays
a speed, and heat is never a reason to refuse a change.

**FORECAST.** `settles` and the two temperatures are what HEAT would come to show if the section ran
on like that for good, however warm its molds are now. The four counts are what REPORT would add if
the change were made now, every stopped section were started, and 100 cycles were run. A swab
that's under way runs its course.

**WINDOW.** A good speed is one that can be set, and at which every section, stopped or not, settles
to good bottles. `below:` and `beyond:` say what goes wrong at 0.1 less than the slowest and 0.1
more than the fastest. That's SET's refusal if there is one, or else the lowest section that would
spoil its glass, the first harm, and the mold that the glass leaves too hot or too cold. If no speed
is good, the answer is `none`. A speed among the settings only matters to whether they're refused.

FORECAST and WINDOW each answer within a second, even with 12 sections. That second doesn't count
time spent waiting behind other clients' ADVANCEs, which are run one at a time.

## The protocol
A request is one line of words, in any case, of up to 8,192 bytes. The reply is `OK n` and then n
lines, or one `ERR` line. Sections count from 1. A line that's empty, or has only spaces and tabs,
answers `OK 0` and does nothing.

| Request | What it does |
|-|-|
| `SET setting=value ...` | Makes all of the changes, or none. A setting is `speed` (1 to 60 cycles a minute), an angle (0 to 359.9) such as `3.arm.on` or `all.plunger.off`, or a mold's cooling (20 to 300 percent) such as `2.blow_mold.cooling` or `all.blank_mold.cooling`. A value is digits with at most one point, and no sign or exponent. It may have one decimal place |
| `CHECK setting=value ...` | Answers as SET would, and changes nothing |
| `FORECAST [setting=value ...]` | What each section's glass would come to, with that change or as it's set. Refuses what CHECK would, and changes nothing |
| `WINDOW [setting=value ...]` | The slowest and fastest good speeds for that timing and cooling. Refuses what CHECK would, and changes nothing |
| `STOP section`, `START section` | A stopped section finishes the glass that it has, and its lumps are diverted |
| `SWAB section lumps` | Diverts the section's next 1 to 20 lumps, and then it runs on. It's refused if the section is stopped |
| `ADVANCE cycles` | Runs 1 to 1,000 cycles at once |
| `LIMIT` | The fastest speed at which nothing collides, and what would collide beyond it |
| `REPORT` | Whether each section is `running`, `swabbing` or `stopped`, and what became of its lumps. Those that are `forming` are still in it |
| `HEAT` | Each section's mold temperatures, and the heat drawn from its last lump |
| `COOLING` | Each section's cooling, as it was last set |
| `STATUS` | The speed now, the speed that's set, and how far the machine has run |
| `TIMING section` | Its angles |
| `CLEARANCES section` | The time to spare between motions at the set speed, tightest first |
| `MECHANISMS` | How long each stroke takes |

| Error | What it means |
|-|-|
| `ERR collision section=N at=ANGLE A B` | A and B would meet there. `arm.advance` is one stroke, and `arm` is all its time away from home |
| `ERR order section=N A after B` | Nothing would collide, but A has to come before B |
| `ERR bad WHAT` | A `section`, `setting`, `angle`, `speed`, `cooling` or number of `lumps` or `cycles` isn't valid |
| `ERR usage FORM` | The command has too many or too few words |
| `ERR stopped section=N` | SWAB named a stopped section, which stays stopped. An error of usage, section or lumps is named first |
| `ERR unknown`, `ERR too_long`, `ERR full` | The line isn't a command, it's too long, or the server has no room. The connection is closed |

## What's proved
The compiler proves these rules of the simulated machine, for every input. They take as given the
program's own lists of what collides and of the working order, and the temperatures that it works
out. Unless a rule says so, it isn't proved that a command always finishes, only that the rule holds
when it does.

**Changes**
- A change is accepted exactly when it leaves every section in working order, with no collision at
  any angle, including across 360°. Then all of it is made, and otherwise nothing changes.
- A refusal names a real fault, in the lowest section that has one. It only names steps that are out
  of order if nothing in that section collides.
- LIMIT always finds an answer. Every speed up to it can be set, and none above it. Its `beyond:`
  reason is a real collision at a speed 0.1 higher, in the lowest section that has one.
- STOP and START change only whether their own section runs, and end any swab there. SET touches no
  lump, no count and no swab.
- SWAB is refused exactly when its section is stopped, and then changes nothing. Otherwise it starts
  a swab, and changes only how many lumps that section has left to skip, and no setting. A stopped
  section stays stopped until START.
- A change of cooling alone is always accepted, and leaves the angles and the speed as they were. At
  each cut, the section whose turn it is takes up its set cooling, and the others keep theirs.

**Collisions and speed**
- When a lump is caught, its strokes are planned in angles. The plans in a section never collide,
  even if their timings differ, and the machine never runs faster than they were checked for.
- The machine reaches a new speed within two cycles, whatever timings change in that time. It gets
  there at the next cut if that speed is lower, or if no lump is left that has an older timing.

**Lumps**
- The sections take turns at even steps. Only the one whose turn it is can catch a lump, which has
  that section's timing, and keeps it.
- A section that's stopped or being swabbed never catches a lump. A running section only diverts
  one while it still holds a lump with an older timing.
- Left alone, a swab diverts just the number of lumps that was asked for, and then its section is
  running again.
- Every lump that's cut is counted once, as a bottle, slumped, cracked, diverted or still forming.
- A lump is finished at the first cut after its planned strokes end. None is forming for more than
  two cycles.
- A finished lump is counted under the section that formed it, as slumped, cracked or a bottle, by
  comparing the temperatures that were worked out for it with the limits given above.
- ADVANCE runs just the cycles that were asked for.
- Moving on to the next cut never panics, until there have been 2⁶³ − 1 cuts. That's the limit of a
  run, and nonstop ADVANCE would take thousands of years to reach it.

**Looking ahead**
- FORECAST refuses just the changes that SET would, and names a real fault. What it says a section
  settles to depends only on what would be set.
- What FORECAST and WINDOW take a section to settle to depends only on its own timing and cooling,
  and the speed, and not on its number or on the other sections.
- Every speed from WINDOW's `slowest` to its `fastest` is good, and no slower one is. It only says
  `none` if no speed is good.
- Its `below:` and `beyond:` reasons are real at speeds 0.1 outside the window, and name the lowest
  section that has one. It only names spoiled glass at a speed that can be set.

## What's only tested
The rest isn't proved. Tests check it on chosen examples and on random ones.

**Requests and the clock**
- The server reads each request, calls the right part of the machine, and words the reply. The
  sessions above are run as tests, and so is the table of starting angles.
- A number is taken as the plain number that was written, or it's refused.
- Many clients can act at once, and none loses another's work.
- The machine keeps time with the clock, through changes of speed and ADVANCE.

**Collisions and lumps**
- The mechanisms stay apart in seconds, and not just in angles, while the speed changes. Random live
  changes to 1 to 12 sections are replayed against a stopwatch model that has its own rules.
- The program's lists of what collides, and of the working order, match those above. The same model
  checks them.
- CLEARANCES gives the right margins.
- At a steady speed, a change of timing only diverts a lump if the last one is in its way.
- A swab does what a well-timed STOP and START would, to the counts, the heat and the speed. It
  makes no other section divert a lump, even among random live changes.

**Heat**
- The temperatures of the glass and the molds follow the flows described above. HEAT's figures are
  compared with a separate model at steady speeds and several coolings.
- A running section's heat doesn't depend on its number or on how many others there are. With random
  timings and coolings, and 1 to 12 sections, they agree to a millionth of a degree.

**Looking ahead**
- The machine settles to the temperatures that FORECAST and WINDOW go by. With random timings and
  coolings, and 1 to 12 sections, a long run agrees to a millionth of a degree.
- FORECAST's counts come true after random commands, and neither it nor WINDOW changes anything.
- No speed that's 0.2 or more above WINDOW's `fastest` is good. With random timings and coolings,
  every speed is tried, and each step up leaves the glass hotter.
- FORECAST and WINDOW answer within a second with 12 sections, not counting time behind other
  clients' ADVANCEs, and the clock keeps time meanwhile.

## What's checked as it runs
A section's number is checked when a request is read, and again when it's used. The count of cuts is
checked against its limit at each cut. Past it, ADVANCE would fail, and the clock would end the
server.
