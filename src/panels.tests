type Count = Int where 0 <= it <= 99_999

test "the Pouch line shows every count in full, on the smallest screen" (counts: [Count; 6]) {
  [ones, twos, fives, tens, twenties, fifties] = counts
  money = Cash { counts: [ones, twos, fives, tens, twenties, fifties] }
  var session = ui.Session.new((80, 1))
  frame = session.render((edit provider) => with ui.View = edit provider { pouch(money) })
  expect frame.text().words().list().join(" ")
    == "Pouch (1)×{ones} (2)×{twos} [5]×{fives} [10]×{tens} [20]×{twenties} [50]×{fifties}"
}

test "change that's too long to list is shown as a count of each piece" {
  expect change_text(Cash { counts: [1, 8, 0, 1, 0, 0] }) == "[10](2)(2)(2)(2)(2)(2)(2)(2)(1)"
  expect change_text(Cash { counts: [2, 7, 3, 1, 0, 0] }) == "[10]×1 [5]×3 (2)×7 (1)×2"
}

test "any change from a fifty fits in the 38 columns beside the handoffs" {
  (fives, tens, twenties) = (each(0..=9), each(0..=4), each(0..=2))
  in_coins = 47 - 5 * fives - 10 * tens - 20 * twenties
  for twos in 0..=in_coins.floor_div(2) {
    for ones in 0..=in_coins - 2 * twos {
      expect change_text(Cash { counts: [ones, twos, fives, tens, twenties, 0] }).char_count() <= 38
    }
  }
}
