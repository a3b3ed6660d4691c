# Reviews

## 2027-01-09, of commit 7c032b0

One bug was found, in the choice of streets. No plan broke precedence, a limit, a street's length, a
cue or `end`, and no refusal was false.

### Bugs

**1. With limits, a group is sent to a far street for nothing when two streets share a junction,**
as they do at any crossroads.

```json
{"start": "10:30",
 "groups": [{"name": "Heralds", "kind": "walkers", "length": 50, "pace": 60},
            {"name": "Coaches", "kind": "carriage", "length": 100, "pace": 60, "width": 4}],
 "streets": [{"name": "North Street", "length": 100, "junction": 40},
             {"name": "South Street", "length": 100, "junction": 40, "width": 3},
             {"name": "Far Lane", "length": 100, "junction": 900}]}
```

- **The right answer:** Heralds in South Street and Coaches in North Street, both 40 m from the
  start line. README.md says that with limits the plan takes the least total for the warnings, "and
  then the streets nearest the start line". NOTES.md says that the streets that are nearer for the
  first group win, "then those that are nearer for the second". Here there's no warning either way,
  and the Heralds are at 40 m either way, so the Coaches decide.
- **What it did:** exit 0, with Heralds in North Street, South Street empty, and Coaches in Far
  Lane, 900 m back. They step off at 10:16:00, where 10:30:20 would do.
- Listing South Street before North Street gives the right answer. Of the random plans below, 59
  missed the nearest streets, and all of them had two streets at one junction.

### For the owner to decide

- **Should nearness to horses allow for streets that run side by side?** It's measured along the
  road, as NOTES.md says. A band 100 m into a street with `junction` 40, and nervous horses 100 m
  into one with `junction` 45, get no warning, though they could be a wall apart. The file can't say
  how streets lie, and the sheets don't tell the marshal to check.
- **Should a warning about waiting be given when the group has already left?** Distance is measured
  to the later group's spot, whether or not it's still there. Take Guests (200 m, pace 60) and then
  Pipers (a band, 20 m, pace 120) in Abbey at `junction` 0, and last the nervous Greys (20 m, pace
  60) in Mews at `junction` 90. The plan says "No. 2 Pipers comes within 90 m of No. 3 Greys, which
  waits in Mews". But the Greys leave at 10:32:30, when the Pipers are still 210 m away. Rule 6 says
  that no warning is false. In all 306 such warnings that were seen, the pair also had a true
  warning for the column.
- **Should a very slow pace from `end` get a warning?** The jubilee with `"start": "12:45"` and
  `"end": "1:00"`, meant as 1 p.m., is planned at 2 m/min with its tail at 19:12:30. That's what the
  ticket asks, and the summary does say "(1 day after)".

### What was tried

- 12,000 random files of up to seven groups and four streets, with and without limits and `end`,
  against a separate model that tries every order and every way to park. It checked the refusals,
  the order, the streets, the number of warnings, the cards' times and paces, that groups in a
  street don't run into each other, and that `end` moves nobody.
- 1,200 files of 11 to 24 groups, where the search for streets needn't be complete. A separate,
  bounded search found no warning-free streets that the program had missed.
- 8,250 files of a hundred groups in twenty streets, built to leave a tenth of each free, with
  lists, widths, kinds and chains. All got a plan.
- A thousand groups in 1 to 1,000 streets took 3 to 6 s, and five thousand took 27 s. One file that
  had a plan gave up with exit 4, as README.md allows: a thousand groups with lists, in 300 streets
  with 1% to spare. Lengths, paces and gaps of 1,000,000 were planned.
- The edges of `end`: the soonest second and the one before, midnight, a second before `start`,
  `24:00` and `23:59:60`.
- Files that are empty, cut short, doubled, in UTF-16, marked with a BOM, or read through a link or
  a pipe. Repeated keys, malformed rules, odd numbers, names in other scripts, a full disk, and the
  program's own output as its input.

## 2027-01-09, second review, of commit fa81a55

This one looked where the first didn't, mostly just past the sizes that are searched in full. Two
more bugs were found, both in the choice of streets. Neither prints an unsafe plan.

### Bugs

**1. Marking horses as nervous can cost a ceremony its plan,** when the streets are an exact fit.
This Python prints a file of 26 groups in 13 streets, where each street holds just the next two.

```python
import json
L = [20 + 13 * i * i % 181 for i in range(26)]
groups = [dict(name=f"G{i}", kind="walkers", length=L[i], pace=70, rank=i + 1) for i in range(26)]
streets = [dict(name=f"S{i}", length=L[2 * i] + L[2 * i + 1], junction=100 * i) for i in range(13)]
groups[0].update(kind="band", width=4)
groups[1].update(kind="horses", nervous=True)
streets[12].update(width=3)
print(json.dumps(dict(start="10:30", groups=groups, streets=streets)))
```

- **The right answer:** a plan, with warnings for the band and the horses. With `nervous=False` the
  program puts G0 and G1 in S0, G2 and G3 in S1, and so on, and that keeps every limit here too.
  README.md allows exit 4 for tight streets, but rule 10 in NOTES.md says that keeping horses and
  bands apart "never costs a ceremony its plan".
- **What it did:** exit 4 after a second, with "gave up looking for a way to fit the groups into the
  streets, though there may be one".
- It happens with no limits too: drop both widths, and use 40 groups, 20 streets and `7 * i * i`.
- Of 160 random files of 24 to 100 groups that fill their streets in turn, all got a plan with calm
  horses, and 30 lost it when some were nervous. It was only seen with no meter to spare.

**2. With limits, listing spare streets can send a group far back for nothing,** in a ceremony the
size of the jubilee. Unlike the first review's bug, it needs no two streets at one junction. In
examples/jubilee.json, change Palace Mews's `junction` to 180, and add these streets:

```json
{"name": "Lane 1", "length": 200, "junction": 700},
{"name": "Lane 2", "length": 200, "junction": 800},
{"name": "Lane 3", "length": 200, "junction": 900}
```

- **The right answer:** the plan that the program gives without the three lanes. It has no warning,
  nobody waits more than 220 m back, and No. 3 City Guilds are in Chandlers Row, at 130 m. README.md
  and NOTES.md both say that the least total is followed by "the streets nearest the start line",
  and put no size on that, as they do on the total. Nos. 1 and 2 are in Abbey Street either way, so
  the Guilds decide. A separate, complete search agrees.
- **What it did:** exit 0, with the Guilds in Lane 1, 700 m back. They step off at 10:20:32, where
  10:29:18 would do, and nothing says that nearer streets might exist.
- Of 1,000 variations on the jubilee with its limits, in four to seven streets at different
  junctions, 129 missed the nearest streets. No file of up to ten groups in four streets did.

### For the owner to decide

- **Should the band's own card say to keep silent?** "Keep the band silent there" is only among the
  warnings at the top. In src/cases/no_street_far_enough.json, the Pipers' card has nothing about
  the Greys, so a bandmaster who is handed just the card isn't told.
- **Should a warning about the streets say whether safer ones were ruled out,** as those about the
  order do? Past ten groups or four streets it's only the best that was found, as README.md says,
  but the sheets read the same. One variation on the jubilee in 1,500 had safer streets, with a
  total of 2,225 against the plan's 2,825.

### What else was tried

- 1,200 files of 8 to 13 groups in four streets, against separate, complete searches for the order
  and the streets. Every refusal and every "No order ... is better spaced" was true, and no streets
  were safer. One order of over ten groups wasn't the best for the bands, and didn't claim to be.
- 1,800 columns of 12 to 100 groups, built around a well-spaced order and shuffled, with ranks and
  rules. All came out well spaced.
- 800 files of a hundred groups in twenty streets with a tenth free, where a few long groups take
  nearly all the room. All got a plan.
- 850 files with no limits and a far street to spare. In one, of 40 groups, a group waited there
  though a nearer street had room and was as safe. README.md doesn't rule that out.
- Times for 10, 100 and 1,000 groups in 2 to 500 streets, with only bands and nervous horses, huge
  spacings, long runs, 500 chains, 50,000 rules, or a ring of rules. None took over 6 s.
- Names with joiners, direction marks, odd spaces, braces or 5,000 letters. Optional fields as
  `null`, the largest rank, rules that clash, bad command lines, and closed input and output.
