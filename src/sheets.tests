// Checks the rules on the printed sheets, from the marshal's file to the text.
import ./ceremony { Ceremony }
import ./ceremony_file
import ./indexes { indexes_below }
import ./pacing { TooSoon }
import ./plan
import ./testing/models { model_allows, model_keeps_limits }
import ./testing/parades
import ./testing/printout { Card, Printout, fields, number, printouts }

test "a file is read as it was written" (seed: u32) {
  for ceremony in parades.parades_of_every_sort(seed) {
    expect ceremony_file.parse(parades.file_of(ceremony)) == ceremony
  }
}

test "the order of march has every group once, and keeps the precedence" (seed: u32) {
  for printed in printouts(seed) {
    order = printed.marchers().map(marcher => marcher.index)
    expect order.sorted() == indexes_below(printed.ceremony.groups.size)
    expect model_allows(printed.ceremony, order)
  }
}

test "the groups are the gap apart, and the summary is of that column" (seed: u32) {
  for printed in printouts(seed) {
    var tail = 0
    for place, marcher in printed.marchers() {
      expect marcher.offset == if place == 0 { 0 } else { tail + printed.ceremony.spacing.gap }
      tail = marcher.offset + marcher.group.length
    }

    summary = printed.sheet("")
    expect summary[0] == printed.ceremony.title
    sizes = fields(summary[1], "_ _ in a column of _ m, at _ m/min.")
    expect number(sizes[0]) == printed.ceremony.groups.size
    expect number(sizes[2]) == tail and number(sizes[3]) == printed.pace()
    times = fields(summary[2], "Its head crosses the start line at _, and its tail at _.")
    expect times.map(time => printed.seconds(time)) == [0, printed.second_after(tail)]
    ends = summary[3..].map(line => {
      printed.seconds(fields(line, "Its pace is set to clear the start line by _.")[0])
    })

    expect ends == if printed.ceremony.slot is some(slot) { [Int(slot)] } else { [] }
  }
}

test "the last group's card gets it across by the end, which 1 m/min less wouldn't" (seed: u32) {
  for printed in printouts(seed) {
    slot = printed.ceremony.slot else continue
    last = printed.ceremony.groups.size - 1
    (marcher, card) = (printed.marchers()[last], printed.cards()[last])
    expect (marcher.street.junction + marcher.group.length) * 60
      <= (slot - card.turn) * card.march_pace
    expect (marcher.offset + marcher.group.length) * 60 > slot * (card.march_pace - 1)
    expect printed.ceremony.groups.all(group => card.march_pace <= group.pace)
  }
}

test "an end changes neither the order of march, the streets nor the other warnings" (seed: u32) {
  for printed in printouts(seed) {
    if printed.ceremony.slot is none { continue }
    untimed = printout.print(Ceremony { ..printed.ceremony, slot: none })
    for title in ["Order of march", "Assembly map"] {
      expect printed.sheet(title) == untimed.sheet(title)
    }

    expect printed.sheet("Warnings").filter(line => not line.starts_with("! A gap of"))
      == untimed.sheet("Warnings").filter(line => not line.starts_with("! A gap of"))
  }
}

test "an end is refused only if the tail can't be across by then, at the slowest group's pace" (
  seed: u32,
) {
  for ceremony in parades.parades(seed) {
    (length, pace) = (parades.column_length(ceremony), parades.slowest_pace(ceremony))
    shown = length * 60 / pace
    for slot in [1, shown - 1, shown, shown + 1, 86_399].filter(each => 1 <= each <= 86_399) {
      timed = Ceremony { ..ceremony, slot }
      if slot * pace < length * 60 {
        expect plan.make(timed) fails TooSoon { .. }
      } else {
        expect plan.make(timed).pace <= pace
      }
    }
  }
}

test "the cards park the groups nose to tail, in the order that they leave" (seed: u32) {
  for printed in printouts(seed) {
    (marchers, cards) = (printed.marchers(), printed.cards())
    expect cards.map(card => (card.label, card.street))
      == marchers.map(marcher => (marcher.label, Text(marcher.street.name)))

    for street in printed.ceremony.streets {
      var used = 0, ahead: Card? = none
      for place, card in cards {
        if card.street != street.name { continue }
        expect card.depth() == used and card.walk?.behind == ahead?.label
        if ahead is some(other) { expect other.step_off <= card.step_off }
        used += marchers[place].group.length
        ahead = card
      }

      expect used <= street.length
    }
  }
}

test "no group is sent where a limit forbids, and tied groups share a street" (seed: u32) {
  for printed in printouts(seed) {
    marchers = printed.marchers()
    assigned = marchers.map(marcher => Size(number(marcher.street.name[1..])))
    expect model_keeps_limits(printed.ceremony, marchers.map(marcher => marcher.index), assigned)
  }
}

test "a card says whom to follow, how fast, and when to cross the start line" (seed: u32) {
  for printed in printouts(seed) {
    marchers = printed.marchers()
    for place, card in printed.cards() {
      expect card.march_pace == printed.pace()
      expect card.cross == printed.second_after(marchers[place].offset)
      if place == 0 {
        expect card.advice == ["You lead the procession."]
        continue
      }

      ahead = marchers[place - 1]
      gap = printed.ceremony.spacing.gap.with_commas()
      var advice: List<Text> = ["Follow {gap} m behind {ahead.label}."]
      if ahead.street.junction < marchers[place].street.junction {
        advice.push("They join further on, at {ahead.street.name}, so don't close up.")
      }

      expect card.advice == advice
    }
  }
}

test "the cue sheet calls each group when its card does, in order of time and then of march" (
  seed: u32,
) {
  for printed in printouts(seed) {
    calls = printed.sheet("Cue sheet")[1..].map(line => {
      call = fields(line, "_ S_ _")
      (printed.seconds(call[0]), "S{call[1]}", call[2])
    })

    cards = printed.cards().sorted_by(card => card.step_off)
    expect calls == cards.map(card => (card.step_off, card.street, card.label))
  }
}

test "the map shows each group where its card puts it, to scale" (seed: u32) {
  for printed in printouts(seed) {
    (marchers, cards) = (printed.marchers(), printed.cards())
    (scale, drawings) = printed.map()
    streets = printed.ceremony.streets.sorted_by(street => street.junction)
    expect drawings.map(drawing => (drawing.name, drawing.length, drawing.junction))
      == streets.map(street => (Text(street.name), Int(street.length), Int(street.junction)))

    for at, street in streets {
      expect drawings[at].limits.is_empty() == (street.width is none and street.admits is none)
    }

    for drawing in drawings {
      places = indexes_below(cards.size).filter(at => cards[at].street == drawing.name)
      expect drawing.rows.map(row => (row.label, row.depth))
        == places.map(place => (cards[place].label, cards[place].depth()))
      expect drawing.used == places.sum(place => marchers[place].group.length)

      for at, row in drawing.rows {
        group = marchers[places[at]].group
        mark = if group.is_nervous { "!" } else { group.kind.name[..1].upper_ascii() }
        (from, to) = (row.bar.size - row.bar.trim_start().size, row.bar.trim_end().size)
        expect from < to and row.bar[from..to] == mark.repeat(to - from)

        // Each end is within a character of where it should be.
        expect (from * scale - row.depth).abs() < scale
        expect (to * scale - row.depth - group.length).abs() < scale
        expect 0 <= row.bar.size * scale - drawing.length < scale and row.bar.size <= 32
      }
    }
  }
}

test "a card turns its group in the second that its place passes, and leaves it time" (seed: u32) {
  for printed in printouts(seed) {
    (marchers, pace) = (printed.marchers(), printed.pace())
    for place, card in printed.cards() {
      meters_to_go = marchers[place].offset - marchers[place].street.junction
      expect card.turn == printed.second_after(meters_to_go)

      own = i128(marchers[place].group.pace)
      expect (card.step_off * own + card.depth() * 60) * pace <= meters_to_go * 60 * own
      if printed.ceremony.spacing.gap * 60 >= pace {
        expect (card.turn - card.step_off) * own >= card.depth() * 60
      }
    }
  }
}

test "a group that keeps to its card's pace is never late, nor two seconds early" (seed: u32) {
  for printed in printouts(seed) {
    marchers = printed.marchers()
    for place, card in printed.cards() {
      walk = card.walk else continue
      (meters, minutes) = walk.exact_pace()
      own = marchers[place].group.pace
      expect if walk.is_own_pace { meters == own * minutes } else { meters < own * minutes }

      // Each is a time in seconds, multiplied by `meters` and by the column's pace.
      second = meters * printed.pace()
      arrival = card.step_off * second + walk.depth * 60 * minutes * printed.pace()
      passing = (marchers[place].offset - marchers[place].street.junction) * 60 * meters
      expect passing - 2 * second < arrival <= passing
    }
  }
}

// The warnings that the other sheets call for, worked out pair by pair.
fn warnings_due(printed: Printout) -> List<Text> {
  (marchers, cards, spacing) = (printed.marchers(), printed.cards(), printed.ceremony.spacing)
  var marching = List<Text>(), waiting = List<Text>()
  for place, behind in marchers {
    for other, ahead in marchers[..place] {
      bands = [ahead, behind].count(marcher => marcher.group.kind == :band)
      is_scary = bands == 1 and (ahead.group.is_nervous or behind.group.is_nervous)
      if bands < 2 and not is_scary { continue }

      wanted = if is_scary { spacing.band_to_nervous_horses } else { spacing.between_bands }
      in_column = behind.offset - ahead.offset - ahead.group.length
      if in_column < wanted {
        marching.push(
          "! {behind.label} marches {in_column.with_commas()} m behind {ahead.label}, "
            + "and should be {wanted.with_commas()} m away."
        )
      }

      in_street = cards[place].depth() - cards[other].depth() - ahead.group.length
      if is_scary and ahead.street == behind.street and in_street < wanted {
        waiting.push(
          "! {behind.label} waits {in_street.with_commas()} m behind {ahead.label} "
            + "in {ahead.street.name}. Keep the band silent there."
        )
      }

      from_route = cards[place].depth() + max(behind.street.junction - ahead.street.junction, 0)
      if is_scary and ahead.street != behind.street and from_route < wanted {
        waiting.push(
          "! {ahead.label} comes within {from_route.with_commas()} m of {behind.label}, "
            + "which waits in {behind.street.name}. Keep the band silent there."
        )
      }
    }
  }

  if not marching.is_empty() {
    marching.push("! No order that keeps the precedence is better spaced.")
  }

  two_seconds_march = F64(printed.pace()) / 30.0
  if marchers.size >= 2 and F64(spacing.gap) < two_seconds_march {
    waiting.push(
      "! A gap of {spacing.gap.with_commas()} m is under two seconds' march, "
        + "so groups may have to check their step."
    )
  }

  marching + waiting
}

test "the warnings are of just the pairs that are too close, with their distances" (seed: u32) {
  for printed in printouts(seed) {
    expect printed.sheet("Warnings").sorted() == warnings_due(printed).sorted()
  }
}

test "every card has just the warnings that name its group, as they are at the top" (seed: u32) {
  for printed in printouts(seed) {
    for card in printed.cards() {
      expect card.warnings == printed.sheet("Warnings").filter(line => line.contains(card.label))
    }
  }
}
