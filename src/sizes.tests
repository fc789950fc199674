test "sizes are sorted, and a repeat counts once" {
  expect Sizes.parse("20,6, 9,6")?.all == [6, 9, 20]
  expect Sizes.parse("20,6, 9,6")?.largest() == 20
}

test "the divisor is common to all the sizes, and not just to pairs of them" {
  expect Sizes.parse("6,10,15")?.divisor == 1
  expect Sizes.parse("12,18,30")?.divisor == 6
  expect Sizes.parse("7")?.divisor == 7
}

test "only whole numbers from 1 to the limit are sizes" {
  expect Sizes.parse("1,2147483647") is not none
  bad = each("", "0", "6,", ",6", "6,,9", "-6", "6.5", "6 9", "2147483648", "99999999999999999999")
  expect Sizes.parse(bad) is none
}

test "drawn sizes are read back, whatever their order and spacing" (typed: List<(PackSize, Bool)>) {
  text = typed.map(((size, is_padded)) => if is_padded { " 0{size} " } else { "{size}" }).join(",")
  expected = Set.of(typed.map(((size, _)) => size)).keys().sorted()
  expect Sizes.parse(text)?.all == if typed.is_empty() { none } else { expected }
}
