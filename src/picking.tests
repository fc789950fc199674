import ./helpers { bins_of, sizes_of }
import ./model
import ./model_stock { DrawnStock, Held, SmallOrder, held_in, serve_from }

fn day_of(stock: [Held], orders: [Nat]) -> Day {
  serve_orders(Table.new(sizes_of(stock.map(held => held.size))), bins_of(stock), orders)
}

fn expect_like_model(stock: [Held], orders: [Int]) {
  day = day_of(stock, orders.map(order => nat(order)))
  fewest = model.fewest_packs(stock.map(held => held.size))
  var left = copy stock, picks = List.filled(stock.size, 0), filled = 0
  expect day.answers.size == orders.size
  for turn, order in orders {
    served = serve_from(edit left, order)
    match day.answers[turn] {
      :filled(packs) => {
        expect served.counts == packs.map(some_packs => int(some_packs.count))
        for at, some_packs in packs { picks[at] += int(some_packs.count) }
        filled += 1
      }
      :impossible(offer) | :short_of_stock(offer) => {
        expect served.counts is none
        expect (day.answers[turn] is :impossible(_)) == (fewest[order] is none)
        expect offer.below.map(amount => int(amount)) == served.below
        expect offer.above.map(amount => int(amount)) == served.above
      }
    }
  }

  expect day.filled == filled and day.picks.map(pick => int(pick)) == picks
  expect day.left == bins_of(left)
}

test "a day's orders are served as the model's are" (drawn: DrawnStock, orders: List<SmallOrder>) {
  expect_like_model(held_in(drawn), orders)
}

test "the same holds until nothing is left" {
  stock = [4, 9, 10].map(size => Held { size, count: each(0, 2, 5) })
  expect_like_model(stock, [40, 13, 18, 0, 11, 200, 18, 10, 10, 9, 8, 4, 4, 9, 10, 4, 10, 1, 4])
}

test "an earlier order isn't repacked to help a later one" {
  day = day_of([Held { size: 2, count: 3 }, Held { size: 3, count: 2 }], [nat(6), nat(3)])
  expect day.answers[1] == :short_of_stock(Offer { below: nat(2), above: nat(4) })
}

test "an enormous order is offered what the stock makes" {
  bulk = nat(10).pow(60)
  stock = [Held { size: 3, count: 1 }, Held { size: 10, count: none }]
  expect day_of(stock, [bulk.add(nat(6))]).answers
    == [:short_of_stock(Offer { below: bulk.add(nat(3)), above: bulk.add(nat(10)) })]
  expect day_of(stock[..1], [bulk]).answers == [:impossible(Offer { below: nat(3), above: none })]
}
