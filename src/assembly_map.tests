import ./testing/samples { band, ceremony_of, nervous_horses, street, walkers }

test "streets are drawn to scale, in the order that they lie along the route" {
  groups = [
    nervous_horses("Greys", 20),
    walkers("Page", 1),
    walkers("Guests", 90),
    band("Pipes", 40),
  ]
  streets = [street("Spare", 10, 900), street("Far", 160, 200), street("Near", 23, 15)]
  ceremony = Ceremony { ..ceremony_of(groups), streets }
  expect draw(ceremony, plan.make(ceremony)) == """
    Assembly map
    ============
    The column marches up the page. One character of a street is 5 m.
    B band, H horses, C carriage, W walkers, ! nervous horses

    ===== START LINE
    | ^ |
    |   | Near: 15 m before the start line, 21 of 23 m used
    |   +-----+
    |   <!!!! |   0 m  No. 1 Greys
    |   <    W|  20 m  No. 2 Page
    |   +-----+
    | ^ |
    |   | Far: 200 m before the start line, 130 of 160 m used
    |   +--------------------------------+
    |   <WWWWWWWWWWWWWWWWWW              |   0 m  No. 3 Guests
    |   <                  BBBBBBBB      |  90 m  No. 4 Pipes
    |   +--------------------------------+
    | ^ |
    |   | Spare: 900 m before the start line, 0 of 10 m used
    | ^ |

    """
}

test "a full street is drawn full, whatever the rounding" {
  ceremony = Ceremony { ..ceremony_of([walkers("Guests", 33)]), streets: [street("Mews", 33)] }
  expect draw(ceremony, plan.make(ceremony)).contains("<{"W".repeat(17)}|")
}

test "a street's line ends with its width and then its kinds, each once and in the usual order" {
  streets = [
    Street { ..street("Yard", 20), width: 3, admits: [:walkers, :band, :walkers] },
    Street { ..street("Park", 20, 10), width: 1200 },
    Street { ..street("Mews", 20, 20), admits: [:carriage, :horses] },
  ]
  ceremony = Ceremony { ..ceremony_of([walkers("Guests")]), streets }
  expect draw(ceremony, plan.make(ceremony)).lines().filter(line => line.contains(" used")) == [
    "|   | Yard: 0 m before the start line, 10 of 20 m used, 3 m wide, admits band, walkers",
    "|   | Park: 10 m before the start line, 0 of 20 m used, 1,200 m wide",
    "|   | Mews: 20 m before the start line, 0 of 20 m used, admits horses, carriage",
  ]
}
