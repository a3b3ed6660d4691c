import ./testing/samples { Drawn, Small, street }

type DrawnStreets = List<(Small, Small)> where 1 <= it.size <= 3

// Where a group's head is at this second, in meters past its junction. It's negative in the street.
fn position(plan: Plan, place: Size, second: Int) -> F64 {
  cue = plan.cues[place]
  depth = F64(plan.spots[place].depth)
  if second >= cue.join { return F64((second - cue.join) * plan.pace) / 60.0 }
  if second <= cue.leave { return -depth }
  -depth * F64(cue.join - second) / F64(cue.join - cue.leave)
}

// Every group does just what its card says, and the test watches for a collision.
test "a rehearsal forms one column, and nobody runs into anybody" (
  drawn: Drawn,
  sizes: DrawnStreets,
) {
  streets = sizes.map(((length, junction)) => street("S", 100 + 80 * length, 47 * junction))
  ceremony = Ceremony { ..drawn.ceremony(), streets }
  plan = make(ceremony) catch _ { return }
  first_second = plan.cues.map(cue => cue.leave).min() else panic("there's a group")
  last_second = plan.cues.map(cue => cue.join).max() else panic("there's a group")

  for second in first_second..=last_second {
    for behind in 0..plan.groups.size {
      for ahead in 0..behind {
        (a, b) = (plan.spots[ahead].street, plan.spots[behind].street)
        tail = position(plan, ahead, second) - F64(plan.groups[ahead].length)
        head = position(plan, behind, second)
        if a == b { expect head <= tail + 1e-9 }

        // On the route, neighbors are the gap apart, to within a second's march.
        if behind == ahead + 1 and second >= max(plan.cues[ahead].join, plan.cues[behind].join) {
          gap = (tail - F64(streets[a].junction)) - (head - F64(streets[b].junction))
          expect (gap - 10.0).abs() < F64(plan.pace) / 60.0
        }
      }
    }
  }
}
