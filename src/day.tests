import ./units { cell, second }

fn Day.wait(edit self, ticks: Int) {
  for _ in 0..ticks { @tick() }
}

test "each press chooses the next caller that way, and the last one keeps her" {
  var day = Day.new(each(0..5))
  while day.calls().size < 3 { day.tick() }
  calls = day.calls()
  day.head(:back)  // They may all be behind her.
  for _ in 0..20 { day.head(:forward) }
  for call in calls {
    expect day.chosen_call() == call
    day.head(:back)
  }

  expect day.chosen_call() == calls.last()
}

test "she keeps pace with a window until its passenger gives up" {
  var day = Day.new(each(0..5))
  while day.calls().is_empty() { day.tick() }
  day.head(if day.calls()[0].position > day.seller.position { :forward } else { :back })
  day.wait(8 * second)
  for _ in 0..8 * second {
    expect day.chosen_call()?.position == day.seller.position
    day.tick()
  }

  expect day.seller.goal is none
}

test "with nobody calling, she jogs a little way" {
  var day = Day.new(1)
  start = day.seller.position
  day.head(:back)
  day.wait(second)
  expect day.seller.position == start - 8 * cell
}
