test "only the call that ends a long turn asks for a prefetch" {
  (calls, slots) = each((1, 0), (63, 0), (64, 256), (100, 400), (5000, 1024))
  var turn = Turn.new()
  for _ in 0..calls { expect turn.count(7) is none }
  expect turn.count(8) == if slots == 0 { none } else { slots }
  expect turn.count(8) is none and turn.count(7) is none
}
