import ./samples { example_farm, in_2030, plain_farm }

test "a group of tanks is numbered, and each has its own limit" {
  expect plain_farm().list_tanks().map(tank => (tank.name, tank.limit))
    == [("N", 100), ("G1", 100), ("G2", 100), ("M", 200), ("C", 150)]
}

test "water is the same all year, or is given month by month" {
  tanks = example_farm().list_tanks()
  expect tanks[0].celsius(each(1, 12)) == 20.0
  expect tanks[3].celsius(1) == 17.0 and tanks[3].celsius(7) == 22.0
}

fn due_months(purchase: Purchase) -> List<Int> {
  in_2030(1).through(in_2030(12)).filter(month => purchase.is_due(month)).map(due => Int(due.month))
}

test "a purchase comes once, or repeats up to and including its last month" {
  once = Purchase { first: in_2030(4), fish: 1, kg_each: 1, age_months: 0 }
  expect due_months(once) == [4]
  expect due_months(Purchase { ..once, every_months: 3 }) == [4, 7, 10]
  expect due_months(Purchase { ..once, every_months: 3, last: in_2030(7) }) == [4, 7]
}
