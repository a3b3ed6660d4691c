# Reviews

## 2027-01-09, of commit 7c032b0

One bug was found, in the choice of streets. No plan broke precedence, a limit, a street's length, a
cue or `end`, and no refusal was false.

### Bugs

**1. With limits, a group is sent to a far street for nothing when two streets share a junction,**
as they do at any crossroads.

```json
{"start": "10:30",
 "groups": [{"name": "Heralds", "kind": "walkers", "length": 50, "pace": 60},
            {"name": "Coaches", "kind": "carriage", "length": 100, "pace": 60, "width": 4}],
 "streets": [{"name": "North Street", "length": 100, "junction": 40},
             {"name": "South Street", "length": 100, "junction": 40, "width": 3},
             {"name": "Far Lane", "length": 100, "junction": 900}]}
```

- **The right answer:** Heralds in South Street and Coaches in North Street, both 40 m from the
  start line. README.md says that with limits the plan takes the least total for the warnings, "and
  then the streets nearest the start line". NOTES.md says that the streets that are nearer for the
  first group win, "then those that are nearer for the second". Here there's no warning either way,
  and the Heralds are at 40 m either way, so the Coaches decide.
- **What it did:** exit 0, with Heralds in North Street, South Street empty, and Coaches in Far
  Lane, 900 m back. They step off at 10:16:00, where 10:30:20 would do.
- Listing South Street before North Street gives the right answer. Of the random plans below, 59
  missed the nearest streets, and all of them had two streets at one junction.

### For the owner to decide

- **Should nearness to horses allow for streets that run side by side?** It's measured along the
  road, as NOTES.md says. A band 100 m into a street with `junction` 40, and nervous horses 100 m
  into one with `junction` 45, get no warning, though they could be a wall apart. The file can't say
  how streets lie, and the sheets don't tell the marshal to check.
- **Should a warning about waiting be given when the group has already left?** Distance is measured
  to the later group's spot, whether or not it's still there. Take Guests (200 m, pace 60) and then
  Pipers (a band, 20 m, pace 120) in Abbey at `junction` 0, and last the nervous Greys (20 m, pace
  60) in Mews at `junction` 90. The plan says "No. 2 Pipers comes within 90 m of No. 3 Greys, which
  waits in Mews". But the Greys leave at 10:32:30, when the Pipers are still 210 m away. Rule 6 says
  that no warning is false. In all 306 such warnings that were seen, the pair also had a true
  warning for the column.
- **Should a very slow pace from `end` get a warning?** The jubilee with `"start": "12:45"` and
  `"end": "1:00"`, meant as 1 p.m., is planned at 2 m/min with its tail at 19:12:30. That's what the
  ticket asks, and the summary does say "(1 day after)".

### What was tried

- 12,000 random files of up to seven groups and four streets, with and without limits and `end`,
  against a separate model that tries every order and every way to park. It checked the refusals,
  the order, the streets, the number of warnings, the cards' times and paces, that groups in a
  street don't run into each other, and that `end` moves nobody.
- 1,200 files of 11 to 24 groups, where the search for streets needn't be complete. A separate,
  bounded search found no warning-free streets that the program had missed.
- 8,250 files of a hundred groups in twenty streets, built to leave a tenth of each free, with
  lists, widths, kinds and chains. All got a plan.
- A thousand groups in 1 to 1,000 streets took 3 to 6 s, and five thousand took 27 s. One file that
  had a plan gave up with exit 4, as README.md allows: a thousand groups with lists, in 300 streets
  with 1% to spare. Lengths, paces and gaps of 1,000,000 were planned.
- The edges of `end`: the soonest second and the one before, midnight, a second before `start`,
  `24:00` and `23:59:60`.
- Files that are empty, cut short, doubled, in UTF-16, marked with a BOM, or read through a link or
  a pipe. Repeated keys, malformed rules, odd numbers, names in other scripts, a full disk, and the
  program's own output as its input.
