import random
import ./units { second }

// A debt can be repaid only at a window that she can get to.
test "she can get to every window in the queue, at any point in a red" {
  var rng = random.new(each(0..20))
  var road = Traffic.new(edit rng)
  while road.light is not :dusk {
    if road.light is :red(ticks_left) and ticks_left % (4 * second) == 1 {
      for seat in road.seats_at_curb() {
        var seller = Seller.new()
        seller.choose(:window(seat))
        for _ in 0..8 * second { seller.jog(road) }
        expect road.position(seat) == seller.position
      }
    }

    road.tick(edit rng)
  }
}

test "counting change takes longer for each piece" {
  (seat, count) = (Seat { route: :osu, window: 0 }, each(1..47))
  fewer = Handing.new(seat, :change, Cash { counts: [count, 0, 0, 0, 0, 0] })
  more = Handing.new(seat, :change, Cash { counts: [count + 1, 0, 0, 0, 0, 0] })
  expect fewer.work < more.work
}
