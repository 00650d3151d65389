import ./change { make_change }

expect count_out(34).counts == [8, 8, 2, 0, 0, 0]
expect count_out(37).counts == [9, 9, 2, 0, 0, 0]
expect count_out(43).counts == [8, 10, 3, 0, 0, 0]
expect count_out(84).counts == [8, 8, 2, 5, 0, 0]
expect count_out(121).counts == [8, 9, 3, 8, 0, 0]
expect count_out(505).counts == [9, 8, 2, 47, 0, 0]

test "the kiosk gives small money, then tens, then what's left in the fewest pieces" {
  plenty = Cash { counts: [9; 6] }
  for left in 0..10 {
    fewest = make_change(plenty, left) else panic("there's plenty of every piece")
    for tens in [0, 1, 2, 5, 1000, 10.pow(15)] {
      expect count_out(34 + 10 * tens + left) == fewest.plus(Cash { counts: [8, 8, 2, tens, 0, 0] })
    }
  }
}

test "less than ₵34 comes back whole, with the coins first" {
  for amount in 0..34 { expect count_out(amount).value() == amount }
  expect count_out(0) == Cash {}
  expect count_out(7).counts == [7, 0, 0, 0, 0, 0]
  expect count_out(15).counts == [9, 3, 0, 0, 0, 0]
  expect count_out(32).counts == [9, 9, 1, 0, 0, 0]
}
