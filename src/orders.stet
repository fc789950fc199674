// Answers orders, however large they are.
import big { Nat }
import system
import ./remainders { Table }
import ./sizes { PackSize, Sizes }

pub data Packs { size: PackSize, count: Nat }

pub type Answer =
  | filled(List<Packs>)                 // how many of each size, smallest first
  | impossible(below: Nat, above: Nat)  // the nearest amounts that can be filled

pub fn parse_order(text: Str) -> Nat? { Nat.parse_decimal(text.trim(), system.no_limit) }

// Returns a table that can answer all of these orders.
pub fn table_for(sizes: Sizes, orders: [Nat]) -> Table {
  var largest = Nat.zero()
  for order in orders {
    if order.compare(largest) > 0 { largest = order }
  }

  Table.new(sizes, largest)
}

pub fn answer(table: Table, order: Nat) -> Answer {
  require order.compare(table.largest_order) <= 0

  Split { bulk, rest } = split(table, order)
  counts = table.fewest_packs(rest) else {
    set_aside = bulk.mul(nat(table.sizes.largest()))
    return :impossible(
      set_aside.add(nat(nearest_below(table, rest))),
      set_aside.add(nat(nearest_above(table, rest))),
    )
  }

  var packs = List<Packs>()
  for at, size in table.sizes.all { packs.push(Packs { size, count: nat(counts[at]) }) }
  edit largest = packs[packs.size - 1]
  largest.count = largest.count.add(bulk)
  :filled(packs)
}

// This needs no pack counts, so the order may be beyond the table's largest.
pub fn can_fill_order(table: Table, order: Nat) -> Bool { table.can_fill(split(table, order).rest) }

// Both searches end within one smallest pack, since every multiple of it can be filled.
fn nearest_below(table: Table, amount: Int) -> Int {
  var below = amount - amount % table.sizes.divisor
  while not table.can_fill(below) { below -= table.sizes.divisor }
  below
}

fn nearest_above(table: Table, amount: Int) -> Int {
  var above = amount.round_up(table.sizes.divisor)
  while not table.can_fill(above) { above += table.sizes.divisor }
  above
}

// An order is `bulk` largest packs, and a `rest` that's small enough to look up in the table.
data Split { bulk: Nat, rest: Int }

// Packs are only set aside while the rest stays where the table's answers repeat.
fn split(table: Table, order: Nat) -> Split {
  kept = table.repeats_from
  excess = order.checked_sub(nat(kept)) else return Split { bulk: Nat.zero(), rest: int(order) }
  division = excess.div_rem(nat(table.sizes.largest())) else panic("no size is 0")
  Split { bulk: division.quotient, rest: kept + int(division.remainder) }
}

fn nat(number: Int) -> Nat { Nat.from_u64(u64(number)) }

fn int(number: Nat) -> Int { Int(number.to_u64() else panic("it's less than an Int")) }
