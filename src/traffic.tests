// Returns the road as it is at each tick of a day, up to dusk.
fn whole_day(seed: Int) -> List<Traffic> {
  var rng = random.new(seed), day = List<Traffic>()
  var traffic = Traffic.new(edit rng)
  while traffic.light is not :dusk {
    expect day.size < 6 * 60 * second
    day.push(traffic)
    traffic.tick(edit rng)
  }

  day
}

test "there are six reds of forty seconds, and no bus crosses the line in one" {
  reds = whole_day(each(0..20)).filter(traffic => traffic.light is :red(_))
  expect reds.size == 6 * 40 * second
  for number in 1..=6 {
    expect reds.count(red => red.light_number == number) == 40 * second
  }

  for red in reds {
    expect red.buses.size == 4 and red.buses.all(bus => bus.front <= stop_line)
  }
}

test "buses keep two cells apart, and never roll backward" {
  for traffic in whole_day(each(0..20)) {
    for place, bus in traffic.buses {
      expect bus.speed >= 0
      expect place == 0 or bus.front <= traffic.buses[place - 1].tail() - 2 * cell
    }
  }
}

test "in every queue, each bus both stops and creeps, at a rate of its own" {
  day = whole_day(each(0..20))
  for number in 1..=6 {
    queued = day
      .filter(traffic => traffic.light_number == number)
      .flat_map(traffic => traffic.buses.filter(bus => bus.motion is :creeping(_) | :resting(_)))
    var rates = Set<Int>()
    for route in Route.all.filter(route => route.stops_at(number)) {
      expect queued.any(bus => bus.route == route and bus.speed == 0)
      expect queued.any(bus => bus.route == route and bus.speed == route.creep)
      rates.add(route.creep)
    }

    expect rates.size == 4
  }
}

test "a bus comes back at the light that was promised" {
  starts = whole_day(each(0..3)).filter(traffic => traffic.light == :red(red_ticks))
  route = each(Route.all)
  for at, traffic in starts {
    next = starts[at + 1..].first_where(later => later.bus(route) is not none)
    expect traffic.next_light_for(route) == next?.light_number
  }
}

test "every window is on the road once its bus has halted" {
  for traffic in whole_day(each(0..20)) {
    for bus in traffic.buses { expect bus.motion is :arriving(_) or bus.tail() >= 0 }
  }
}
