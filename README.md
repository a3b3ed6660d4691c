# procession

This command helps a marshal turn bands, horses, carriages and walking guests into one column. You
describe the groups, your rules of precedence and the side streets where groups can wait. It chooses
an order that keeps bands apart and away from nervous horses, parks each group in a street, and
times the departures so that everyone merges without stopping.

## Planning a procession

Describe the ceremony in a JSON file. This one is examples/parade.json:

```json
{
  "start": "10:30",
  "groups": [
    {"name": "Pipers", "kind": "band", "length": 35, "pace": 80},
    {"name": "Guests", "kind": "walkers", "length": 60, "pace": 65, "rank": 2},
    {"name": "Coach", "kind": "carriage", "length": 25, "pace": 70, "rank": 1, "nervous": true}
  ],
  "rules": [{"first": "Coach"}],
  "streets": [{"name": "Abbey Street", "length": 200, "junction": 40}]
}
```

Build the program and give it the file. With no file, or with `-`, it reads standard input.

    stet build
    tmp/main examples/parade.json

The plan begins with a summary, any warnings and the order of march:

    Procession
    3 groups in a column of 140 m, at 65 m/min.
    Its head crosses the start line at 10:30:00, and its tail at 10:32:09.

    Warnings
    ========
    ! No. 3 Pipers marches 80 m behind No. 1 Coach, and should be 100 m away.
    ! No order that keeps the precedence is better spaced.
    ! No. 3 Pipers waits 60 m behind No. 1 Coach in Abbey Street. Keep the band silent there.

    Order of march
    ==============
    No.  Group   Kind                Rank  Length  From head  Waits in
      1  Coach   carriage (nervous)     1    25 m        0 m  Abbey Street
      2  Guests  walkers                2    60 m       35 m  Abbey Street
      3  Pipers  band                   -    35 m      105 m  Abbey Street

Then come a map of the streets, a cue sheet for the marshal, and a card to hand to each group:

    No. 2 Guests
    Wait      In Abbey Street, 25 m in, behind No. 1 Coach.
    10:29:31  Step off at your own pace, 65 m/min.
    10:29:55  Turn onto the route, and march at 65 m/min.
              Follow 10 m behind No. 1 Coach.
    10:30:32  Cross the start line.

For a ceremony of full size, with limits on where groups may wait, try examples/jubilee.json.

## What to do about a warning

A plan with warnings still keeps your precedence and fits your streets. A warning that names two
groups is repeated at the end of both their cards.

| If it says | Then |
|-|-|
| that one group "marches" too near another | Two bands, or a band and nervous horses, are too close in the column. Ease a rank or a rule so that others can go between them, or widen `gap`. |
| "Keep the band silent there" | A band and nervous horses come too close while one is still in its street. Tell the band, or give the program another street or looser limits. |
| that no order is better spaced | Reordering by hand won't help, unless you change the precedence. |
| "There were too many to try them all" | The order or the streets are the best that were found, and better ones may exist. |
| that the gap is "under two seconds' march" | Cues in whole seconds can't keep so small a gap. Widen `gap`, or tell the groups that they may have to check their step. |

Distances are measured along the road, to a group's waiting spot even if it has left by then. Two
groups in neighboring streets may be nearer as the crow flies, so check those on the ground.

## If there's no plan

The program prints the reason, and exits with one of these codes in place of 0.

| Exit code | Meaning |
|-|-|
| 1 | No plan exists. The precedence contradicts itself, the groups don't fit the streets where they may wait, or `end` is too soon for the slowest group. |
| 2 | The file or the command line is wrong. |
| 3 | The output couldn't be written. |
| 4 | The streets or their limits are so tight that the search gave up, though a plan may exist. Try giving it more room. |

If limits are in the way, it gives the first of these that applies. The third counts each lone group
or whole chain of tied groups that no other street could take, even if empty.

    no street can take "Coach": Bell Yard is too narrow; Mews is too short
    no street can take these together: "Heralds", "Coach", "Escort"
    the groups that must wait in Mews need 110 m, and it has 100 m
    the streets can't hold every group where it may wait

## The ceremony file

Distances are whole meters and paces are whole meters a minute, each up to 1,000,000. Times are on
the 24-hour clock, so 1 p.m. is `13:00`.

| Field | Meaning |
|-|-|
| `start` | When the head of the column crosses the start line, as `10:30` or `10:30:15`. |
| `end` | Optional. When the tail has to be across the start line, written like `start`. If it's earlier on the clock, it's on the next day. It can't be the same as `start`. |
| `groups` | `kind` is `band`, `horses`, `carriage` or `walkers`. Horses and carriages may be `nervous`. Rank 1 is the most senior. Equal ranks may go in any order, and a group with no `rank` may go anywhere. |
| `streets` | `length` is the room for waiting, and `junction` is how far before the start line the street meets the route. Groups wait nose to tail, so count any standing room in their lengths. |
| `rules` | Optional. Each is `{"first": A}`, `{"last": A}`, `{"before": [A, B]}`, `{"directly_before": [A, B]}` or `{"wait_together": [A, B]}`, where A and B are names of groups. |
| `seniors` | Optional. Whether senior ranks march `"first"`, which is the default, or `"last"`. |
| `spacing` | Optional. The defaults are `{"gap": 10, "between_bands": 150, "band_to_nervous_horses": 100}`, each from tail to head. `gap` is the space behind every group. |
| `title` | Optional. |

Four optional limits say where groups may wait. They all apply at once.

| Limit | On | Meaning |
|-|-|-|
| `"width": 4` | groups and streets | A group can't wait in a narrower street. Equal widths fit, and if either is missing there's no limit. |
| `"admits": ["band", "walkers"]` | a street | The only kinds that may wait there. |
| `"waits_in": ["Abbey Street"]` | a group | The only streets where it may wait. |
| `{"wait_together": [A, B]}` | `rules` | The two share a street, though others may wait between them. Such rules chain, and say nothing of the order of march. |

The column moves at its slowest group's pace. With `end`, it moves at the lowest whole number of
meters a minute that gets its tail across by then, however slow that is, and the summary says so.
Groups still walk up their streets at their own paces. An `end` that would need a group to go faster
than it can is refused, with the soonest time that would do.

## How the plan is chosen

The program settles the order first, and never changes it for the sake of the streets. Of the orders
that keep your ranks and rules, it takes the one that best keeps bands from nervous horses, and then
from each other. Of the streets that keep your limits, it then takes those that are safest for the
horses, and it favors those near the start line. NOTES.md has the finer rules.

A hundred groups take about a second, and a thousand take about ten. Streets with next to no room to
spare can add ten seconds more.

## What's proved and what's tested

**The cues, the places in each street and the pairs that need a warning are proved.** Groups wait
nose to tail, and none waits behind one that leaves after it. Each is cued to join in the second
that its place passes its junction. No cue asks for more than the group's own pace, and a group that
keeps to its cue is never late for its place, nor two seconds early. The column goes at its slowest
group's pace, or at the lowest that meets `end`. The plan lists just the pairs that are too close,
in the column or in the streets, each with its true distance.

**Some refusals are proved to be true.** These say that a group is too long for every street, that
the streets are too short in all, that no street can take a group, or that `end` is too soon. The
column's length in that last refusal is only tested.

**The main rules are checked on every run,** by checks that are proved to let no bad plan through.
Every group marches once, the ranks and rules are kept, no street is overfull, and every limit is
kept. Each run also checks that its later searches haven't made the streets less safe than its first
choice, though adding up how safe they are is only tested.

**Reading the file and laying out the sheets are only tested.** It's proved that a run succeeds only
if all its text was written, that each card is given its cue's times and just its own warnings, and
that the cue sheet is given every group once, in order of time. To test the rest, random ceremonies
are printed, read back and rehearsed from their cards. Unless there's a warning, nobody may collide,
and no band may come too near nervous horses, give or take two seconds' march.

**The searches are only tested.** That covers finding a plan, the other refusals, whether the order
and the streets are the best or the sheets say that they may not be, and that nervous horses never
cost a plan. It also covers that `end` moves nobody. Small ceremonies are compared with trying every
order and every way to park, and large ones are built to have a plan.

## Working on the program

Start at `make` in src/plan.stet. The order is chosen in src/ordering.stet and the streets in
src/streets/street_choice.stet, and src/effort.stet says how hard each search tries. The tests share
the helpers in src/testing. To check a change, run these:

    stet prove --thorough
    stet test --thorough --scripts
