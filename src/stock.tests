test "a tank takes fish up to its limit exactly, and no more" {
  var stock = Stock([10, 4])
  expect stock.receive(0, 6) == 0 and stock.receive(0, 4) == 1
  expect stock.receive(0, 0.000001) is none

  expect not stock.move(0, 1)
  expect stock.tank_of(0) == 0
  expect stock.move(1, 1)
  expect stock.loads == [6, 4]
}

test "growth can overload a tank, which then takes nothing until fish leave" {
  var stock = Stock([10])
  expect stock.receive(0, 5) == 0 and stock.receive(0, 5) == 1
  stock.grow(0, 2)
  expect stock.loads == [12] and stock.receive(0, 1) is none

  stock.remove(1, :sold)
  expect stock.receive(0, 1) == 2
}

test "the census counts each fish once" {
  var stock = Stock([100])
  for _ in 0..7 { _ = stock.receive(0, 1) }
  for tag, fate in [Fate.sold, :sold, :harvested, :dead] { stock.remove(tag, fate) }
  expect stock.census() == Census { in_tanks: 3, sold: 2, harvested: 1, dead: 1 }
}

test "counted fish are never refused, though their tank then takes no others" {
  var stock = Stock([10, 10])
  expect stock.count_in(0, 8) == 0 and stock.count_in(0, 8) == 1 and stock.receive(1, 1) == 2
  expect stock.loads == [16, 1]
  expect stock.receive(0, 1) is none and not stock.move(2, 0)
}
