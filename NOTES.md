# Notes

## Open questions about the spec

- **Does rule 10 also cover marking one more horse, where some are nervous already?** It's taken to
  compare with every horse calm, as the ticket words the fault. In streets with no room to spare, a
  file can exit 4 with calm horses, get a plan by luck with one nervous, and exit 4 with two. To
  rule that out, the program would have to give up such lucky plans, which the ticket says to keep,
  or plan again for every subset of the nervous horses.

## Rules that must always hold

1. Every group marches, exactly once.
2. The given precedence is never broken, not even to improve spacing.
3. No group waits behind one that leaves after it.
4. No street holds more meters of procession than it has.
5. Every cue leaves the group time to reach its place at its own pace, and isn't so early that it
   has to stop and wait. That goes for the pace on its card too.
6. Nobody is left unaware that a band is too close to another band in the column, or to nervous
   horses at any time from the assembly on. No warning is false.
7. The marshal is only told that something is impossible when it is.
8. The cards, the cue sheet and the map all show the one plan.
9. No band is put nearer to nervous horses just to keep it from another band.
10. Keeping horses and bands apart never breaks rules 2 to 4, and never costs a ceremony its plan.
    A file that gets a plan with every horse calm gets one with any of them nervous.
11. No group waits where a limit forbids, and tied groups always share a street.
12. Limits never change the order of march, and never break rules 2 to 4 or hide a warning.
13. Every refusal is true as it's worded.
14. No plan has its tail cross the start line after `end`, and at 1 m/min slower it wouldn't be
    across by then.
15. `end` never changes who marches where or who waits where.
16. Every group's card has just the warnings that name it.
17. If safer streets exist than the plan's, the sheets say that there were too many to try.

## Other rules

- If the groups are well spaced in the order listed, once sorted by precedence, that order is kept.
  Otherwise any group may move as far as its rank and the rules allow.
- In a column too long to search in full, the best order that's found is enough for rule 9, since
  the warnings say that there were too many to try.
- A household rule doesn't overrule rank: one that contradicts the ranks is refused, with the
  reason. To exempt a group, leave out its rank.
- If precedence leaves no well-spaced order, the plan is still printed, with a warning for each pair
  that's too close. The column isn't stretched with empty road to make up the distance.
- Two bands need only be apart once both are in the column. A band may wait beside another, or march
  past one that's waiting, with no warning.
- A group's pace is the fastest that it may be asked to go.
- Groups wait in single file, however wide the street, and leave by the end that meets the route.
- Limits outrank keeping bands from horses. Of the choices of streets that keep them, the plan has
  the least total for those warnings, and then the streets nearest the start line. So with limits, a
  band and nervous horses may share a near street, if they're far enough apart in it.
- Nearness to the start line goes by marching order: the streets that are nearer for the group that
  marches first win, then those that are nearer for the second, and so on. Streets at one junction
  are equally near. Only if every group is equally near does the file's order of streets decide,
  again in marching order.
- The jubilee with its limits, any junctions, up to three more streets of 200 m and every length
  changed by up to 30% gets the very nearest streets that need no warning, if its plan has none.
- A file whose limits bar nothing, as when only its streets have widths, gets the four refusals for
  limits. But its groups wait just where they would with no limits.
- With up to ten groups and four streets, the search for streets never gives up. A hundred groups in
  twenty streets get a plan if some allowed choice leaves a tenth of each street free.
- The refusals for precedence, for a group too long for every street and for too little street in
  all come before those for limits. Those take groups and streets in the file's order, and a chain
  by its first group there.
- An `end` that needs a faster pace than some group has is exit 1, with the soonest whole second by
  which the tail can be across. That can be a second after the tail's time in the summary, which is
  rounded down.
- An `end` may make the pace very slow, with no warning.
- An `end` that's too soon is refused after all of those that need no search for room, and before
  that search, so it never exits 4. Of equally slow groups, it names the first in the file.
- An `end` of `null` is the same as none, as for `rank`.
- A street's line on the map ends with its width and then its kinds, where given. Kinds appear once
  each, in the order band, horses, carriage, walkers.
- The same file always gives the same plan.
- If no limit bars anything, streets are first filled from the one nearest the start line, unless
  room is too tight for that, with bands and nervous horses in different streets where a move or a
  swap allows it. They only change after that if it's safer for the horses, and a tie isn't enough.
- There's a warning if a band or nervous horses wait or pass within `band_to_nervous_horses` of
  where the other waits. That's measured by road, along the streets and the route, and to the
  waiting spot even if its group has left by then. Such a warning isn't false.
- If a slow group has to set off before a quicker one ahead of it in its street would, both leave
  together, and the quicker one's card gives it a slower pace. That pace has as many decimals as it
  takes to end the walk in the right second, as in `53.3 m/min`.
- Times are whole seconds, rounded toward being early. So a gap can be off by a second's march if
  groups turn by the clock, or by two if they keep their cards' paces and turn when they get there.
- With two groups or more, a `gap` under two seconds' march gets the last warning, and the plan is
  made as usual. A gap of exactly two seconds' march gets none.
- A time on another day than the start says so, as in `23:59:10 (1 day before)`.
- The front group of a street steps off in the second that its place passes, and nobody behind it
  leaves sooner. So if `gap` is under a second's march, a group that leaves with it may reach the
  junction partway through the second that its card names, though never after its place does.
- Two groups, or two streets, can't share a name. Names, in rules and `waits_in` too, are compared
  without regard to case or to spaces at their ends.
- Repeats in `admits`, `waits_in` and `wait_together` rules are harmless. An empty list, an unknown
  kind, street or group, or a group that's tied to itself is an error.
- An unknown field in the file is an error. Messages count list items from 0, as in `rules[0]`.
