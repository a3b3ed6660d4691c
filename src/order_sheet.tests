import ./testing/samples { band, ceremony_of, nervous_horses }

test "the order of march lists each group and its place" {
  ceremony = ceremony_of([nervous_horses("Greys", 1200, rank: 1), band("Pipes", 35)], [:last(1)])
  expect order_of_march(ceremony, plan.make(ceremony)) == """
    Order of march
    ==============
    No.  Group  Kind              Rank   Length  From head  Waits in
      1  Greys  horses (nervous)     1  1,200 m        0 m  Mall
      2  Pipes  band                 -     35 m    1,210 m  Mall

    """
}
