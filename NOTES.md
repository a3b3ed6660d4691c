# Notes

## Open questions about the spec

- **Is the best order that's found enough for rule 9, in a column too long to search in full?**
  Taken as yes. The horses get a search of their own, with the bands' spacing left out, and the
  bands never take back what it gains. But it can miss the horses' very least total, and the
  warnings then say that there were too many orders to try.

## Rules that must always hold

1. Every group marches, exactly once.
2. The given precedence is never broken, not even to improve spacing.
3. No group waits behind one that leaves after it.
4. No street holds more meters of procession than it has.
5. Every cue leaves the group time to reach its place at its own pace, and isn't so early that it
   has to stop and wait. That goes for the pace on its card too.
6. Nobody is left unaware that a band is too close to another band in the column, or to nervous
   horses at any time from the assembly on. No warning is false.
7. The marshal is only told that something is impossible when it is.
8. The cards, the cue sheet and the map all show the one plan.
9. No band is put nearer to nervous horses just to keep it from another band.
10. Keeping horses and bands apart never breaks rules 2 to 4, and never costs a ceremony its plan.

## Other rules

- If the groups are well spaced in the order listed, once sorted by precedence, that order is kept.
  Otherwise any group may move as far as its rank and the rules allow.
- A household rule doesn't overrule rank: one that contradicts the ranks is refused, with the
  reason. To exempt a group, leave out its rank.
- If precedence leaves no well-spaced order, the plan is still printed, with a warning for each pair
  that's too close. The column isn't stretched with empty road to make up the distance.
- Two bands need only be apart once both are in the column. A band may wait beside another, or march
  past one that's waiting, with no warning.
- A group's pace is the fastest that it may be asked to go.
- Streets differ only in length and position. Any group can wait in any street, in single file, and
  leaves by the end that meets the route.
- The same file always gives the same plan.
- Streets are first filled from the one nearest the start line, unless room is too tight for that,
  with bands and nervous horses in different streets where a move or a swap allows it. They only
  change after that if it's safer for the horses, and a tie isn't enough.
- There's a warning if a band or nervous horses wait or pass within `band_to_nervous_horses` of
  where the other waits. That's measured along the streets and the route.
- If a slow group has to set off before a quicker one ahead of it in its street would, both leave
  together, and the quicker one's card gives it a slower pace. That pace has as many decimals as it
  takes to end the walk in the right second, as in `53.3 m/min`.
- Times are whole seconds, rounded toward being early. So a gap can be off by a second's march if
  groups turn by the clock, or by two if they keep their cards' paces and turn when they get there.
- With two groups or more, a `gap` under two seconds' march gets the last warning, and the plan is
  made as usual. A gap of exactly two seconds' march gets none.
- A time on another day than the start says so, as in `23:59:10 (1 day before)`.
- The front group of a street steps off in the second that its place passes, and nobody behind it
  leaves sooner. So if `gap` is under a second's march, a group that leaves with it may reach the
  junction partway through the second that its card names, though never after its place does.
- Two groups, or two streets, can't share a name. Names, in rules too, are compared without regard
  to case or to spaces at their ends.
- An unknown field in the file is an error. Messages count list items from 0, as in `rules[0]`.
