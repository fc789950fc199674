const place = Place { at: 1, spare: 3 }

fn bound_of(tried: i128, amount: i128) -> Bound {
  Bound { tried, gain: Score { amount, packs: 0 } }
}

fn known_for(bounds: Bounds, tries: i128, needed_amount: i128) -> Bound {
  bounds.known(place, tries, Score { amount: needed_amount, packs: 0 })
}

test "a search gets the bound with its own number of tries, or else the latest" {
  var bounds = Bounds.new()
  for bound in [bound_of(2, 1), bound_of(5, 3), bound_of(5, 2)] { bounds.add(place, bound) }
  expect known_for(bounds, 2, 3) == bound_of(2, 1)
  expect known_for(bounds, each(4, 5, 9), 3) == bound_of(5, 2)
  expect bounds.latest.size + bounds.replaced.size == 2
}

test "a bound isn't used for another place, or if it leaves room to do better" {
  var bounds = Bounds.new()
  bounds.add(Place { ..place, spare: 4 }, bound_of(2, 1))
  expect known_for(bounds, 2, 3).tried == 0
  bounds.add(place, bound_of(2, 1))
  expect known_for(bounds, 2, 0).tried == 0
}
