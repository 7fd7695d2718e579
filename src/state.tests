import ./reading { read_description }

test "a reviewer's quota is their own, and is freed when they stop watching" {
  strips = read_description("{"N2 ".repeat(8)} Secs 1, 2, 3, 4, 5, 6, 7, 8, 9, 10 T3N R4W")
  var state = State {}
  for number in 0..13 { state.watch("ann", "p{number}", strips) }

  expect state.watch("ann", "more", strips) fails :over_quota
  state.watch("bo", "more", strips)
  state.unwatch("ann", "p0")
  state.watch("ann", "more", strips)
}
