# procession

Orders a ceremonial procession, parks its groups in side streets and times their departures, so
that they merge into one column without stopping. It prints the order of march, an assembly map, a
cue sheet for the marshal and a cue card for each group.

    stet build
    tmp/main examples/jubilee.json

With no file, or `-`, it reads standard input. Here are a street from the map, and a card:

    |   | Palace Mews: 340 m before the start line, 145 of 150 m used, 6 m wide
    |   +----------------------+
    |   <WWWW                  |   0 m  No. 8 Judges
    |   <    CC                |  30 m  No. 11 The Duke's Landau
    |   <      WW              |  45 m  No. 12 Heralds
    |   <        !!!!          |  60 m  No. 13 The State Coach
    |   <            HHHHHHHH  |  85 m  No. 14 Sovereign's Escort
    |   +----------------------+

    No. 2 Band of the Guards
    Wait      In Abbey Street, 20 m in, behind No. 1 Mounted Police.
    10:29:36  Step off at your own pace, 88 m/min.
    10:29:50  Turn onto the route, and march at 65 m/min.
              Follow 10 m behind No. 1 Mounted Police.
    10:30:27  Cross the start line.

## The ceremony file

```json
{
  "start": "10:30",
  "groups": [
    {"name": "Pipers", "kind": "band", "length": 35, "pace": 80},
    {"name": "Guests", "kind": "walkers", "length": 90, "pace": 65, "rank": 2},
    {"name": "Coach", "kind": "carriage", "length": 25, "pace": 70, "rank": 1, "nervous": true}
  ],
  "rules": [{"first": "Coach"}],
  "streets": [{"name": "Abbey Street", "length": 200, "junction": 40}]
}
```

Distances are whole meters and paces are whole meters a minute, each up to 1,000,000. Times are on the
24-hour clock, so 1 p.m. is `13:00`.

| Field | Meaning |
|-|-|
| `start` | When the head of the column crosses the start line, as `10:30` or `10:30:15`. |
| `end` | Optional. When the tail has to be across the start line, written like `start`. If it's earlier on the clock, it's on the next day. It can't be the same as `start`. |
| `groups` | `kind` is `band`, `horses`, `carriage` or `walkers`. Horses and carriages may be `nervous`. Rank 1 is the most senior. Equal ranks may go in any order, and a group with no `rank` may go anywhere. |
| `streets` | `length` is the room for waiting, and `junction` is how far before the start line the street meets the route. Groups wait nose to tail, so count any standing room in their lengths. |
| `rules` | Optional. Each is `{"first": A}`, `{"last": A}`, `{"before": [A, B]}`, `{"directly_before": [A, B]}` or `{"wait_together": [A, B]}`, where A and B are names of groups. |
| `seniors` | Optional. Whether senior ranks march `"first"`, which is the default, or `"last"`. |
| `spacing` | Optional. The defaults are `{"gap": 10, "between_bands": 150, "band_to_nervous_horses": 100}`, each from tail to head. `gap` is the space behind every group. |
| `title` | Optional. |

Four optional limits say where groups may wait. They all apply at once.

| Limit | On | Meaning |
|-|-|-|
| `"width": 4` | groups and streets | A group can't wait in a narrower street. Equal widths fit, and if either is missing there's no limit. |
| `"admits": ["band", "walkers"]` | a street | The only kinds that may wait there. |
| `"waits_in": ["Abbey Street"]` | a group | The only streets where it may wait. |
| `{"wait_together": [A, B]}` | `rules` | The two share a street, though others may wait between them. Such rules chain, and say nothing of the order of march. |

## How it plans

The column moves at its slowest group's pace. With `end`, it moves at the lowest whole number of
meters a minute that gets its tail across by then. For the jubilee's 775 m and `"end": "10:45"`,
that's 52 m/min, and the summary says:

    Its head crosses the start line at 10:30:00, and its tail at 10:44:54.
    Its pace is set to clear the start line by 10:45:00.

Every time on the sheets follows from that pace, and so does the warning for a small gap. Groups
still walk up their streets at their own paces, and the order, the streets and the other warnings
don't change. No group is asked to go faster than its own pace, so an `end` that needs that is
refused, with the soonest time by which the tail can be across.

Of the orders that keep the ranks and rules, the program looks for the best spaced: each pair that's
too close costs the square of the meters that it lacks. Horses come first, so the best order has the
least total for pairs of a band and nervous horses, and the total for pairs of bands only decides
between orders that tie on that.

Then it fills the streets, and never changes the order for their sake. If a band and nervous horses
would come too close while one of them is still in its street, it looks for the streets with the
least total for such pairs, costed in the same way. So the two may share a street, and a street near
the start line may stay empty. With up to ten groups and four streets it finds the very least, and
with more it gives the best that it found.

Limits outrank all of that but the order. Of the choices of streets that keep them, it takes the
least total, and then the streets nearest the start line. Nearness goes by marching order, and
streets at one junction are equally near. With up to ten groups and four streets it never gives up,
and finds the very nearest. It does as well for the jubilee with its limits and up to three more
streets, whatever the lengths and junctions. Otherwise, past ten groups or four streets, it gives
the nearest that it found, and nearer ones may exist.

If the limits leave no plan, it gives the first of these that applies:

    no street can take "Coach": Bell Yard is too narrow; Mews is too short
    no street can take these together: "Heralds", "Coach", "Escort"
    the groups that must wait in Mews need 110 m, and it has 100 m
    the streets can't hold every group where it may wait

The third counts each lone group or whole chain that no other street could take, even if empty.

It warns of any pair that's still too close, in the column or the streets, and says whether a better
order has been ruled out. It also warns if `gap` is under two seconds' march, which cues in whole
seconds can't keep. Each warning that names two groups is repeated at the end of both their cards.
Past ten groups or four streets, if safer streets haven't been ruled out, the last warning in the
streets is followed by:

    ! These are the safest streets that were found. There were too many to try them all.

A hundred groups take about a second, and a thousand about ten. Streets with next to no room to
spare can add ten seconds more.

| Exit code | Meaning |
|-|-|
| 0 | The plan was printed, with any warnings near its top. |
| 1 | No plan exists: the precedence contradicts itself, the groups don't fit the streets where they may wait, or `end` is too soon for the slowest group. |
| 2 | The file or the command line is wrong. |
| 3 | The output couldn't be written. |
| 4 | The streets or their limits are so tight that the search gave up, though a plan may exist. |

## What's proved and what's tested

**Proved,** of every plan that's made:
- Groups wait nose to tail from the junction back, with no overlap. No group waits behind one that
  leaves after it.
- The column goes no faster than any of its groups can. With no `end`, it goes at the slowest one's
  pace. With `end`, its tail is across the start line by then, and at 1 m/min slower it wouldn't be.
- Each group is cued to join in the second that its place in the column passes its junction. A group
  that waits at the junction steps off in that very second.
- Every cue leaves the group time to reach its junction, at its own pace, before its place has gone
  by. If `gap` is at least a second's march, it can be there as its second to join begins.
- No cue asks for more than the group's own pace. A group that keeps to its cue's pace is never late
  at its junction. At that pace, or at the column's, it's less than two seconds early.
- The plan lists just the pairs that are too close, each once and with its distance:
  - In the column, that's a band and another band or nervous horses.
  - In the streets, it's a band and nervous horses, where the one that marches first waits or passes
    near the other's waiting spot, even if the other has left by then. The distance is along the
    streets and the route, so two that wait in neighboring streets may be nearer as the crow flies.

**Proved,** of refusals:
- If a group is said to be too long for every street, or the groups too long for all the streets
  together, that's true.
- If the message is that no street can take a group, that's true, and each street's reason is the
  first that applies.
- An `end` is too soon just when some group couldn't march the column's length by then, and the
  refusal has the true paces and soonest time. Working out that length for a refusal is only tested.

**Proved,** of printing:
- A run only succeeds if all the text that it made from the plan was written out.
- A card's lines for stepping off and for turning onto the route are given its cue's times.
- The order worked out for the cue sheet has every group once, by time, and never before one that
  waits ahead of it.
- The warnings that are picked out for a card are just those for a pair that has its group, in the
  same order as at the top.
- A time's hours, minutes, seconds and days add up to the moment that's meant.

The proofs begin once the file has been read, and stop short of the page. That the sheets show every
card, cue and warning, with the right numbers in the right places, is only tested. So are the words,
digits and layout of the sheets and the refusals.

**Checked on every run,** by checks that are proved to let no bad plan through:
- Every group marches exactly once, and the ranks and rules are kept.
- No street holds more meters of procession than it has.
- No group waits where a limit forbids, and tied groups share a street.

Every run also checks any change to its first choice of streets. A change for the horses' sake has
to lower the total for the warnings in the streets, and a change to nearer streets mustn't raise it.
Adding up that total is only tested.

**Only tested:**
- Reading the file, and the printed sheets. Random ceremonies are written as files and planned, and
  their warnings, order of march, map, cue sheet and cards are read back from the text. Those are
  checked against the file, each other and the rules above.
- That `end` changes neither the order, the streets nor any warning but the one for a small gap.
  Random ceremonies are printed with and without one, and compared.
- That groups who follow their printed cards don't run into each other, unless the plan warns that
  `gap` is too small. The rehearsal tries such gaps too, down to 0, where a group may have to check
  its step for the one ahead, for under two seconds.
- That a band and nervous horses who follow their cards never come too close without a warning, give
  or take two seconds' march.
- That a plan is found, that the other refusals and "no order is better spaced" are true, that
  horses come first in the order, and that no other streets are safer for them, or with limits as
  safe and nearer. Small cases are compared with trying every order and every way to park, and
  larger ones are built to have a plan.
- That the sheets say so whenever safer streets exist, and that a file that gets a plan with every
  horse calm gets one with any of them nervous. Small random ceremonies are planned with the
  searches cut short, as they are for large ones.
- That variations on the jubilee get the nearest streets. They're compared with another search,
  which is given all the steps that it wants.
- That a hundred groups in twenty streets get a plan if some allowed choice leaves a tenth of each
  street free. The search for it is a heuristic, and is tried on random cases that are built so.
