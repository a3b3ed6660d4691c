// Checks the rules on the printed sheets, from the marshal's file to the text.
import ./ceremony_file
import ./parades
import ./printout { fields, number, printouts }
import ./samples { model_allows }

test "a file is read as it was written" (seed: u32) {
  for ceremony in parades.parades(seed) {
    expect ceremony_file.parse(parades.file_of(ceremony)) == ceremony
  }
}

test "the order of march has every group once, and keeps the precedence" (seed: u32) {
  for printed in printouts(seed) {
    order = printed.marchers().map(marcher => marcher.index)
    expect order.sorted() == List.filled_by(printed.ceremony.groups.size, at => Size(at))
    expect model_allows(printed.ceremony, order)
  }
}

test "the groups are the gap apart, and the summary is of that column" (seed: u32) {
  for printed in printouts(seed) {
    var tail = 0
    for place, marcher in printed.marchers() {
      expect marcher.offset == if place == 0 { 0 } else { tail + printed.ceremony.spacing.gap }
      tail = marcher.offset + marcher.group.length
    }

    summary = printed.sheet("")
    expect summary.size == 3 and summary[0] == printed.ceremony.title
    sizes = fields(summary[1], "_ _ in a column of _ m, at _ m/min.")
    expect number(sizes[0]) == printed.ceremony.groups.size
    expect number(sizes[2]) == tail and number(sizes[3]) == printed.pace()
    times = fields(summary[2], "Its head crosses the start line at _, and its tail at _.")
    expect times.map(time => printed.seconds(time)) == [0, printed.second_after(tail)]
  }
}
