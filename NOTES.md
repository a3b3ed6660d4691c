# Notes

## Open questions about the spec

- **Does a household rule overrule rank?** Taken as no: both are "the given precedence", so a rule
  that contradicts the ranks is refused, with the reason. To exempt a group, leave out its rank.
- **What if precedence leaves no well-spaced order?** The plan is still printed, with a warning for
  each pair that is too close. The column isn't stretched with empty road to make up the distance.
- **What is a group's pace?** Taken as the fastest that it may be asked to go. It can go slower, and
  has to, since one column can only move at the pace of its slowest group.
- **Do streets differ in anything but length and position?** Taken as no: any group can wait in any
  street, in single file, and leaves by the end that meets the route.

## Rules that must always hold

1. Every group marches, exactly once.
2. The given precedence is never broken, not even to improve spacing.
3. No group waits behind one that leaves after it.
4. No street holds more meters of procession than it has.
5. Every cue leaves the group time to reach its place at its own pace, and isn't so early that it
   has to stop and wait.
6. Nobody is left unaware that a band is too close to another band or to nervous horses.
7. The marshal is only told that something is impossible when it is.
