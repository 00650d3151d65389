import ./cash { Piece }

const front = Seat { route: :madina, window: 0 }
const back = Seat { route: :madina, window: 2 }

fn one_bag(payment: [Piece]) -> Order { Order { name: "Ama", bags: 1, payment: Cash.of(payment) } }

test "a sale goes bag, bill, change" {
  var till = Till.new(Cash.of([:five, :two, :one, :one]))
  till.pass_bag(front, one_bag([:ten]))
  expect till.takings == 0 and till.tabs[front].debt() == 0
  till.take_bill(front)
  expect till.takings == 3 and till.tabs[front].debt() == 7
  expect till.give_change(front) == Cash.of([:five, :two])
  expect till.pouch.text() == "[10](1)(1)" and till.tabs.is_empty()
}

test "exact money needs no change" {
  var till = Till.new(Cash {})
  expect till.change_for(front, one_bag([:two, :one])) == Cash {}
  till.pass_bag(front, one_bag([:two, :one]))
  till.take_bill(front)
  expect till.pouch.text() == "(2)(1)" and till.tabs.is_empty()
}

test "the last coin isn't promised to two passengers" {
  var till = Till.new(Cash.of([:two]))
  expect till.change_for(back, one_bag([:five])) is not none
  till.pass_bag(front, one_bag([:five]))
  expect till.change_for(back, one_bag([:five])) is none
  till.take_bill(front)
  expect till.give_change(front) == Cash.of([:two])
}

test "a debt waits until another sale brings in the coins" {
  var till = Till.new(Cash {})
  till.pass_bag(front, one_bag([:five]))
  till.take_bill(front)
  expect till.give_change(front) is none and till.tabs[front].debt() == 2

  till.pass_bag(back, one_bag([:two, :one]))
  till.take_bill(back)
  expect till.give_change(front) == Cash.of([:two])
}

test "an old debt has no first call on new coins" {
  var till = Till.new(Cash {})
  for (seat, order) in [(front, one_bag([:five])), (back, one_bag([:two, :one]))] {
    till.pass_bag(seat, order)
    till.take_bill(seat)
  }

  till.pass_bag(back, one_bag([:five]))
  expect till.tabs[back].set_aside == Cash.of([:two])
  expect till.give_change(front) is none and till.tabs[front].debt() == 2
}

test "better pieces that came in meanwhile are used" {
  var till = Till.new(Cash.of([:one, :one]))
  till.pass_bag(front, one_bag([:five]))
  till.take_bill(front)
  till.pass_bag(back, one_bag([:two, :one]))
  till.take_bill(back)
  expect till.give_change(front) == Cash.of([:two])
  expect till.pouch.text() == "[5](1)(1)(1)"
}
