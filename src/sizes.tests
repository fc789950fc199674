test "sizes are sorted" {
  expect Sizes.parse("20,6, 9")?.all == [6, 9, 20]
  expect Sizes.parse("20,6, 9")?.largest() == 20
}

test "the divisor is common to all the sizes, and not just to pairs of them" {
  expect Sizes.parse("6,10,15")?.divisor == 1
  expect Sizes.parse("12,18,30")?.divisor == 6
  expect Sizes.parse("7")?.divisor == 7
}

test "only whole numbers from 1 to the limit are sizes" {
  expect Sizes.parse("1,10000000") is not none
  bad = each("", "0", "6,", ",6", "6,,9", "-6", "6.5", "6 9", "10000001", "99999999999999999999")
  expect Sizes.parse(bad) is none
}

// Small sizes are drawn too, as they often repeat.
test "drawn sizes are read back in any order and spacing, unless one repeats" (
  typed: List<(PackSize, Bool)>,
  are_small: Bool,
) {
  sizes = typed.map(((size, _)) => if are_small { size % 12 + 1 } else { size })
  texts =
    List.filled_by(sizes.size, at => if typed[at].1 { " 0{sizes[at]} " } else { "{sizes[at]}" })
  is_good = not sizes.is_empty() and Set.of(sizes).size == sizes.size
  expect Sizes.parse(texts.join(","))?.all == if is_good { sizes.sorted() } else { none }
}
