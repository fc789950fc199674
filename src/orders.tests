import ./helpers { sizes_of }
import ./model { SmallSizes, model_limit }

fn total_packs(packs: [Packs]) -> Nat {
  var total = Nat.zero()
  for some_packs in packs { total = total.add(some_packs.count) }
  total
}

fn total_amount(packs: [Packs]) -> Nat {
  var total = Nat.zero()
  for some_packs in packs {
    total = total.add(some_packs.count.mul(nat(some_packs.size)))
  }

  total
}

// Checks the answer to the order that's `bulk` largest packs more than `amount`.
fn expect_like_model(tables: Tables, fewest: [Int?], amount: Int, bulk: Nat) {
  sizes = tables.table.sizes
  extra = bulk.mul(nat(sizes.largest()))
  order = nat(amount).add(extra)
  match answer(tables, order) {
    :filled(packs) => {
      expect packs.map(some_packs => some_packs.size) == sizes.all
      expect total_amount(packs) == order
      expect total_packs(packs) == fewest[amount].map(count => nat(count).add(bulk))
      expect packs.last()?.count
        == model.most_packs_of(sizes.largest(), fewest, amount).map(n => nat(n).add(bulk))
    }
    :impossible(offer) => {
      expect fewest[amount] is none
      below = fewest[..amount].find_last_where(n => n is not none).map(at => extra.add(nat(at)))
      expect offer.below == if below == Nat.zero() { none } else { below }
      expect offer.above
        == fewest[amount..].find_where(n => n is not none).map(at => order.add(nat(at)))
    }
    :short_of_stock(_) => panic("every size is unlimited")
  }
}

test "small orders get the model's answers" (small: SmallSizes) {
  sizes = small.map(size => Int(size))
  fewest = model.fewest_packs(sizes)
  tables = tables_for(sizes_of(sizes), List.filled_by(model_limit, at => nat(at)).reversed())
  for amount in 0..model_limit - 100 { expect_like_model(tables, fewest, amount, Nat.zero()) }
}

// Past the square of the largest size, every best combination has a largest pack in it.
test "enormous orders get the model's answers, with more largest packs" (
  small: SmallSizes,
  bits: u8,
) {
  sizes = small.map(size => Int(size))
  fewest = model.fewest_packs(sizes)
  tables = tables_for(sizes_of(sizes), [nat(1).shl(300)])
  for amount in model_limit - 200..model_limit - 100 {
    expect_like_model(tables, fewest, amount, nat(1).shl(bits))
  }
}

// Each order has its own tables here, so it's the one that sets how far the smaller table goes.
test "orders on both sides of their row's best recipe get the model's answers" {
  sizes: List<Int> = each([1, 9, 10], [1, 11, 20], [4, 22, 24])
  fewest = model.fewest_packs(sizes)
  for amount in 0..300 {
    expect_like_model(tables_for(sizes_of(sizes), [nat(amount)]), fewest, amount, Nat.zero())
  }
}

fn expect_like_model_with_no_room(sizes: [Int]) {
  fewest = model.fewest_packs(sizes)
  table = Table.new(sizes_of(sizes), model_limit, spare: 0)
  tables = Tables { table, bulk: BulkTable.new(table.sizes), blocks: Blocks.new(table) }
  for amount in 0..model_limit - 100 { expect_like_model(tables, fewest, amount, Nat.zero()) }
}

test "orders that are in neither table get the model's answers" (small: SmallSizes) {
  expect_like_model_with_no_room(small.map(size => Int(size)))
}

test "so do those on sizes that need many recipes" {
  expect_like_model_with_no_room(each([1, 13, 24], [2, 9, 17, 23, 24]))
}

test "an enormous order needs no recipes for the orders below it" {
  order = nat(10).pow(15).add(nat(9999))
  tables = tables_for(sizes_of([1, 5001, 10_000]), [nat(7), order])
  expect tables.table.largest_order == 7
  :filled(packs) = answer(tables, order) else panic("not filled")
  expect packs.map(some_packs => int(some_packs.count)) == [0, 4999, 99_999_997_501]
}

test "orders around the ends of 64 bits are filled exactly" {
  order = nat(1).shl(each(63, 64)).add(nat(each(0..3))).checked_sub(nat(1)) else panic("negative")
  :filled(packs) = answer(tables_for(sizes_of([1, 9, 10]), [order]), order) else panic("not filled")
  expect total_amount(packs) == order
  expect total_packs(packs) == order.add(nat(9)).div_rem(nat(10))?.quotient
}

test "an order may have any number of digits" {
  expect parse_order("1" + "0".repeat(6000)) == nat(10).pow(6000)
  expect parse_order(" 007 ") == nat(7)
  expect parse_order(each("", "-1", "+1", "1 2", "1_000")) is none
}
