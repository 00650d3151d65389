test "change that's too long to list is shown as a count of each piece" {
  expect change_text(Cash { counts: [1, 8, 0, 1, 0, 0] }) == "[10](2)(2)(2)(2)(2)(2)(2)(2)(1)"
  expect change_text(Cash { counts: [2, 7, 3, 1, 0, 0] }) == "[10]×1 [5]×3 (2)×7 (1)×2"
}

test "any change from a fifty fits in the 38 columns beside the handoffs" {
  (fives, tens, twenties) = (each(0..=9), each(0..=4), each(0..=2))
  in_coins = 47 - 5 * fives - 10 * tens - 20 * twenties
  for twos in 0..=in_coins.floor_div(2) {
    for ones in 0..=in_coins - 2 * twos {
      expect change_text(Cash { counts: [ones, twos, fives, tens, twenties, 0] }).char_count() <= 38
    }
  }
}
