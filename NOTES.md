# Notes

## Rules that must always hold

1. Every group marches, exactly once.
2. No group waits behind one that leaves after it.
3. No street holds more meters of procession than it has.
4. No group waits where a limit forbids, and tied groups always share a street.
5. Each of these outranks those below it, and none may break rules 1 to 4.
   - The given precedence, which is never broken.
   - Keeping bands from nervous horses in the column.
   - Keeping bands from each other in the column. The order is then settled, and neither the streets
     nor their limits change it.
   - Keeping bands from nervous horses in the streets.
   - Waiting near the start line.
6. A file that gets a plan with every horse calm gets one with any of them nervous. That promises
   nothing about marking one more, where some are nervous already.
7. Every cue leaves the group time to reach its place at its own pace, and isn't so early that it
   has to stop and wait. That goes for the pace on its card too.
8. No plan has its tail cross the start line after `end`, and at 1 m/min slower it wouldn't be
   across by then. `end` never changes who marches where or who waits where.
9. Whatever the limits, nobody is left unaware that a band is too close to another band in the
   column, or to nervous horses at any time from the assembly on. No warning is false, and every
   group's card has just the warnings that name it.
10. If a better order or safer streets exist than the plan's, the sheets say that there were too
    many to try. The best that was found is then enough for rule 5.
11. Every refusal is true as it's worded, so the marshal is only told that something is impossible
    when it is.
12. The cards, the cue sheet and the map all show the one plan.

## Other rules

### The file

- Two groups, or two streets, can't share a name. Names, in rules and `waits_in` too, are compared
  without regard to case or to spaces at their ends.
- Repeats in `admits`, `waits_in` and `wait_together` rules are harmless. An empty list, an unknown
  field, kind, street or group, or a group that's tied to itself is an error. Messages count list
  items from 0, as in `rules[0]`.
- An `end` of `null` is the same as none, as for `rank`.
- The same file always gives the same plan.

### The order

- Each pair that's too close costs the square of the meters that it lacks. The best order has the
  least total for pairs of a band and nervous horses, and the total for pairs of bands settles ties.
- A household rule doesn't overrule rank: one that contradicts the ranks is refused, with the
  reason. To exempt a group, leave out its rank.
- If the groups are well spaced in the order listed, once sorted by precedence, that order is kept.
  Otherwise any group may move as far as its rank and the rules allow.
- If precedence leaves no well-spaced order, the column isn't stretched with empty road to make up
  the distance.

### The streets

- Groups wait in single file, however wide the street, and leave by the end that meets the route.
- Two bands need only be apart once both are in the column. A band may wait beside another, or march
  past one that's waiting, with no warning.
- The streets need a warning if, of a band and nervous horses, the one that marches first waits or
  passes within `band_to_nervous_horses` of the other's spot. The safest streets have the least
  total for those pairs, costed as for the order.
- If no limit bars anything, as when only the streets have widths, they're first filled from the one
  nearest the start line, unless room is too tight for that, with bands and nervous horses in
  different streets where a move or a swap allows it. They only change after that if it's safer for
  the horses, and a tie isn't enough. So the two may share a street, and a near one may stay empty.
- If a limit bars something, the plan has the nearest of the safest streets. So a band and nervous
  horses may share a near street, if they're far enough apart in it.
- Nearness to the start line goes by marching order: the streets that are nearer for the group that
  marches first win, then those that are nearer for the second, and so on. Streets at one junction
  are equally near. Only if every group is equally near does the file's order of streets decide,
  again in marching order.
- With up to ten groups and four streets, the search never gives up, and finds the very safest
  streets and, with limits, the very nearest of those. It does as well for the jubilee with its
  limits and up to three more streets, whatever the lengths and junctions. Otherwise it gives the
  best that it found, and nearer streets may exist with no word of that on the sheets.
- A hundred groups in twenty streets get a plan if some allowed choice leaves a tenth of each street
  free.

### The sheets

- A group's pace is the fastest that it may be asked to go. If a slow group has to set off before a
  quicker one ahead of it in its street would, both leave together, and the quicker one's card gives
  it a slower pace. That pace has as many decimals as it takes to end the walk in the right second,
  as in `53.3 m/min`.
- Times are whole seconds, rounded toward being early. So a gap can be off by a second's march if
  groups turn by the clock, or by two if they keep their cards' paces and turn when they get there.
- The front group of a street steps off in the second that its place passes, and nobody behind it
  leaves sooner. So if `gap` is under a second's march, a group that leaves with it may reach the
  junction partway through the second that its card names, though never after its place does.
- The warning for a small `gap` comes last, and takes two groups or more. It goes by the column's
  pace, even if `end` sets that, and a gap of exactly two seconds' march gets none.
- The line that says that there were too many streets to try follows the last warning in the
  streets, and is on no card.
- A time on another day than the start says so, as in `23:59:10 (1 day before)`.
- A street's line on the map ends with its width and then its kinds, where given. Kinds appear once
  each, in the order band, horses, carriage, walkers.

### Refusals

- They come in this order: for precedence, for a group too long for every street, for too little
  street in all, for limits that need no search, and for an `end` that's too soon. Only then is room
  searched for, so such an `end` never exits 4.
- A file with any limit gets the four refusals for limits, even if its limits bar nothing. They take
  groups and streets in the file's order, and a chain by its first group there.
- The refusal of an `end` names the slowest group that's first in the file, and the soonest whole
  second by which the tail can be across. That can be a second after the tail's time in the summary,
  which is rounded down.
