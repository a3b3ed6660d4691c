import ./testing/samples { ceremony_of }

test "a time on another day says so" {
  at_ten = ceremony_of([])
  expect clock(at_ten, -61) == "09:58:59"
  expect clock(at_ten, -36_000) == "00:00:00"
  expect clock(at_ten, -36_001) == "23:59:59 (1 day before)"
  expect clock(at_ten, 50_400 + 86_400) == "00:00:00 (2 days after)"
}

test fine_speed {
  100        => "100 m/min"
  1234.5     => "1,234.5 m/min"
  0.99999999 => "0.99999999 m/min"
}
