// The table of remainders.
//
// Adding a largest pack to an amount doesn't change its remainder by that size. So the table has a
// row for each remainder, with the recipes that reach it, and every amount that can be filled is a
// recipe from its row plus some largest packs.
//
// A combination's *slack* is how much more it would hold if all its packs were the largest. Of two
// that make the same amount, the one with less slack has fewer packs. Largest packs add no slack,
// so an order's best recipe is the one in its row with the least. A BulkTable has just that one.
// But it may be more than a small order asks for, so a Table's row keeps each recipe that has less
// slack than all the smaller ones. Those can be very many, so they stop at the largest such order,
// or sooner if there's no room for them.
part proofs/remainders

import big { Nat }
import ./combinations {
  Combination, amount_of, has_at_most, is_fillable, is_gap, makes, needs_at_least,
}
import ./naturals { divide, int, nat }
import ./sizes { Sizes }

// A combination of packs. All but the first, which has no packs, are an earlier one plus some packs
// of one size.
data Recipe {
  amount: Int,
  slack: Int,
  parent: Size,  // the position of that earlier recipe
  added: Size,   // the position of that size
  count: Size,   // how many packs of it
}

pub type Table {
  pub readonly sizes: Sizes,
  // The fewest packs are known up to here. Beyond it, the table only knows what can be filled,
  // which takes just one recipe in each row.
  pub readonly largest_order: Int,
  // From this amount on, what can be filled repeats, with one more largest pack each time.
  pub readonly repeats_from: Int,
  recipes: List<Recipe>,
  rows: List<List<Size>>,  // for each remainder, the positions of its recipes
}
  claim are_real(@sizes, @recipes)
  claim are_filed(@sizes, @recipes, @rows)
  claim are_complete(@sizes, :orders_up_to(@largest_order), @recipes)
  claim every recipe in @recipes { recipe.amount <= @repeats_from }
  claim any recipe in @recipes { recipe.amount == @repeats_from }

// The best recipe in each row, for the orders that are large enough to hold it.
pub type BulkTable { pub readonly sizes: Sizes, recipes: List<Recipe>, rows: List<List<Size>> }
  claim are_real(@sizes, @recipes)
  claim are_filed(@sizes, @recipes, @rows)
  claim are_complete(@sizes, :bulk_orders, @recipes)

// What a table is for, which decides the recipes that it keeps.
type Purpose = orders_up_to(Int) | bulk_orders

// A table that's still being made.
type Draft { sizes: Sizes, purpose: Purpose, recipes: List<Recipe>, rows: List<List<Size>> }
  claim are_real(@sizes, @recipes)
  claim are_filed(@sizes, @recipes, @rows)

// Only multiples of the common divisor can be filled, so only they have rows.
fn row_of(sizes: Sizes, amount: Int) -> Int { amount % sizes.largest() / sizes.divisor }

fn row_of_order(sizes: Sizes, order: Nat) -> Int {
  claim result == row_number(sizes, order.value())

  row_of(sizes, int(divide(order, sizes.largest()).remainder))
}

fn every_row_has_a_recipe() -> never {
  panic("by Bezout's identity, the sizes reach every multiple of their divisor")
}

// The table stops short of `wanted_order` if that takes over `spare` more recipes than it has rows.
pub fn Table.new(sizes: Sizes, wanted_order: Int = 0, spare: Size = 0) -> Table {
  claim result.sizes == sizes and result.largest_order <= wanted_order

  var draft = Draft.new(sizes, :orders_up_to(wanted_order)), largest_order = wanted_order
  var tried = List.filled(sizes.all.size, 0)
  while draft.next_recipe(edit tried) is some(recipe) {
    invariant draft.purpose == :orders_up_to(largest_order) and largest_order <= wanted_order

    draft.add(recipe)

    // Once the room is used up, the orders beyond this recipe are given up. Recipes come smallest
    // first, so the others have all that they need, and only an empty row gets any more.
    if draft.recipes.size > draft.rows.size + spare and recipe.amount < largest_order {
      largest_order = recipe.amount
      draft.purpose = :orders_up_to(largest_order)
    }
  }

  repeats_from = draft.recipes.max_by(recipe => recipe.amount)?.amount else panic("no recipes")
  Table { sizes, largest_order, repeats_from, recipes: take draft.recipes, rows: take draft.rows }
}

pub fn BulkTable.new(sizes: Sizes) -> BulkTable {
  claim result.sizes == sizes

  var draft = Draft.new(sizes, :bulk_orders), tried = List.filled(sizes.all.size, 0)
  while draft.next_recipe(edit tried) is some(recipe) { draft.add(recipe) }

  BulkTable { sizes, recipes: take draft.recipes, rows: take draft.rows }
}

// Starts with the one recipe that has no packs. This and the next two are inline so that each kind
// of table gets a loop for its own purpose, which is a sixth quicker.
inline fn Draft.new(sizes: Sizes, purpose: Purpose) -> Draft {
  var rows = List.filled(sizes.largest() / sizes.divisor, List<Size>())
  rows[0].push(0)
  Draft {
    sizes,
    purpose,
    recipes: [Recipe { amount: 0, slack: 0, parent: 0, added: 0, count: 0 }],
    rows,
  }
}

inline fn Draft.add(edit self, recipe: Recipe) {
  proved require follows(@sizes, @recipes, @recipes.size, recipe)
  claim @recipes == old @recipes + [recipe]

  @rows[row_of(@sizes, recipe.amount)].push(@recipes.size)
  @recipes.push(recipe)
}

// Returns the first recipe that's one pack more than a known one and is worth adding. For each
// size, `tried` is the number of recipes that it has been tried on. Whatever has been tried is
// covered, so the table is complete when this returns none.
inline fn Draft.next_recipe(self, edit tried: [Int]) -> Recipe? {
  proved require @has_tried(tried)
  claim @has_tried(tried)
  claim if result is some(recipe) { follows(@sizes, @recipes, @recipes.size, recipe) }
  claim if result is none {
    every count in tried { count == @recipes.size }
  }

  var best: Recipe? = none
  for added in 0..@sizes.all.size {
    while tried[added] < @recipes.size and @is_outdone(@extend(tried[added], added)) {
      invariant if best is none {
        every count in tried[..added] { count == @recipes.size }
      }

      tried[added] += 1
    }

    if tried[added] == @recipes.size { continue }
    candidate = @extend(tried[added], added)
    if best is not some(other) or @comes_before(candidate, other) { best = candidate }
  }

  best
}

// Adds one pack to the recipe at this position. Packs of one size are kept in one step, so that
// `fill` takes a step for each size and not for each pack.
fn Draft.extend(self, at: Size, added: Size) -> Recipe {
  claim follows(@sizes, @recipes, @recipes.size, result)

  size = @sizes.all[added]
  base = @recipes[at]
  is_same_size = base.added == added
  Recipe {
    amount: base.amount + size,
    slack: base.slack + (@sizes.largest() - size),
    parent: if is_same_size { base.parent } else { at },
    added,
    count: if is_same_size { base.count + 1 } else { 1 },
  }
}

// Recipes are added in this order, so that none is outdone by a later one.
fn Draft.comes_before(self, recipe: Recipe, other: Recipe) -> Bool {
  match @purpose {
    :orders_up_to(_) => (recipe.amount, recipe.slack) < (other.amount, other.slack)
    :bulk_orders => recipe.is_better_than(other)
  }
}

// Less slack means fewer packs. With the same slack, the smaller recipe leaves room for more of the
// largest size.
fn Recipe.is_better_than(self, other: Recipe) -> Bool {
  (@slack, @amount) < (other.slack, other.amount)
}

// A row's last recipe has its least slack, so there's no need to look at the others.
fn Draft.is_outdone(self, candidate: Recipe) -> Bool {
  proved require candidate.amount >= 0, candidate.amount % @sizes.divisor == 0
  claim if result {
    covers(@sizes, @purpose, @recipes, candidate.amount, candidate.slack)
  }

  at = @rows[row_of(@sizes, candidate.amount)].last() else return false
  rival = @recipes[at]
  proof same_row(@sizes, rival.amount, candidate.amount)
  match @purpose {
    :orders_up_to(largest) => rival.amount <= candidate.amount
      and (rival.slack <= candidate.slack or candidate.amount > largest)
    :bulk_orders => not candidate.is_better_than(rival)
  }
}

pub fn Table.can_fill(self, amount: Int) -> Bool {
  claim result == is_fillable(@sizes.all, amount)

  proof fillable_is_reached(self, amount)
  proof row_has_the_remainder(@sizes, @recipes, @rows, amount)
  if amount < 0 or amount % @sizes.divisor != 0 { return false }
  @rows[row_of(@sizes, amount)].any(at => @recipes[at].amount <= amount)
}

// Returns the position of the recipe that makes `amount` with the fewest packs.
fn Table.best_recipe(self, amount: Int) -> Size? {
  claim (result is not none) == any recipe in @recipes { leads_to(@sizes, recipe, amount) }
  claim if result is some(at) {
    at < @recipes.size and leads_to(@sizes, @recipes[at], amount)
  }

  claim if result is some(at) {
    every recipe in @recipes {
      if leads_to(@sizes, recipe, amount) { not recipe.is_better_than(@recipes[at]) }
    }
  }

  proof row_has_the_remainder(@sizes, @recipes, @rows, amount)
  if amount < 0 or amount % @sizes.divisor != 0 { return none }

  row = @rows[row_of(@sizes, amount)]
  var best: Size? = none
  for done, at in row {
    invariant every seen in row[..done] {
      if @recipes[seen].amount <= amount {
        best is some(chosen) and not @recipes[seen].is_better_than(@recipes[chosen])
      }
    }

    if @recipes[at].amount > amount { continue }
    if best is not some(other) or @recipes[at].is_better_than(@recipes[other]) { best = at }
  }

  best
}

// How many packs of each size fill an order. It takes `bulk` more of the largest as well.
pub data Filling { counts: List<Int>, bulk: Nat }

pub spec fn is_best(sizes: Sizes, order: Int, filling: Filling) -> Bool {
  counts = filling.counts
  bulk = filling.bulk.value()
  counts.size == sizes.all.size
    and (every count in counts { count >= 0 })
    and amount_of(sizes.all, counts) + bulk * sizes.largest() == order
    and needs_at_least(sizes.all, order, counts.sum() + bulk)
    and has_at_most(
      sizes.all,
      order,
      counts.sum() + bulk,
      sizes.largest(),
      counts[counts.size - 1] + bulk,
    )
}

// Returns none if `amount` is impossible.
pub fn Table.fewest_packs(self, amount: Int) -> Filling? {
  require amount <= @largest_order
  claim (result is not none) == is_fillable(@sizes.all, amount)
  claim if result is some(filling) { is_best(@sizes, amount, filling) }

  proof fillable_is_reached(self, amount)
  at = try @best_recipe(amount)
  proof best_is_unbeaten(@sizes, :orders_up_to(@largest_order), @recipes, @recipes[at], amount)
  fill(@sizes, @recipes, at, nat(amount))
}

// An order fits if it's no smaller than its row's recipe. All do from the square of the largest
// size on, as a recipe has fewer packs than there are rows.
pub spec fn BulkTable.is_fit(self, order: Int) -> Bool {
  every at in @rows[row_number(@sizes, max(order, 0))] { @recipes[at].amount <= order }
}

pub fn BulkTable.fits(self, order: Nat) -> Bool {
  claim result == @is_fit(order.value())

  @rows[row_of_order(@sizes, order)].all(at => order.compare(nat(@recipes[at].amount)) >= 0)
}

pub fn BulkTable.fewest_packs(self, order: Nat) -> Filling {
  proved require order.value() % @sizes.divisor == 0, @is_fit(order.value())
  claim is_best(@sizes, order.value(), result)

  row = @rows[row_of_order(@sizes, order)]
  best = row.min_by(at => (@recipes[at].slack, @recipes[at].amount)) else every_row_has_a_recipe()
  proof row_has_the_remainder(@sizes, @recipes, @rows, order.value())
  proof best_is_unbeaten(@sizes, :bulk_orders, @recipes, @recipes[best], order.value())
  fill(@sizes, @recipes, best, order)
}

// Fills `order` with the recipe at this position, and largest packs for the rest.
fn fill(sizes: Sizes, recipes: [Recipe], position: Size, order: Nat) -> Filling {
  proved require are_real(sizes, recipes), position < recipes.size
  proved require leads_to(sizes, recipes[position], order.value())
  proved require is_unbeaten(sizes, recipes[position], order.value())
  claim is_best(sizes, order.value(), result)

  recipe = recipes[position]
  var counts = List.filled(sizes.all.size, 0), at = position
  while at > 0 {
    invariant amount_of(sizes.all, counts) + recipes[at].amount == recipe.amount
    invariant counts.sum() * sizes.largest() + recipes[at].amount + recipes[at].slack
      == recipe.amount + recipe.slack

    step = recipes[at]
    proof combinations.amount_of_more(sizes.all, counts, step.added, step.count)
    counts[step.added] += step.count
    at = step.parent
  }

  rest = order.checked_sub(nat(recipe.amount)) else panic("the recipe leads to the order")
  bulk = divide(rest, sizes.largest()).quotient
  proof same_remainder(recipe.amount, order.value(), sizes.largest())
  proof unbeaten_is_best(sizes, recipe, counts.sum(), bulk.value(), order.value())
  Filling { counts, bulk }
}

// Returns the least amount that can be filled in each row.
pub fn Table.least_amounts(self) -> List<Int> {
  claim result.size == @sizes.largest() / @sizes.divisor
  claim every row, least in result { starts_row(@sizes, row, least) and least <= @repeats_from }

  List.filled_by(@rows.size, row => @least_amount(row))
}

pub spec fn starts_row(sizes: Sizes, row: Int, least: Int) -> Bool {
  least >= 0
    and least % sizes.largest() == row * sizes.divisor
    and is_fillable(sizes.all, least)
    and not is_fillable(sizes.all, least - sizes.largest())
}

fn Table.least_amount(self, row: Size) -> Int {
  claim starts_row(@sizes, row, result) and result <= @repeats_from

  at = @rows[row].min_by(at => @recipes[at].amount) else every_row_has_a_recipe()
  least = @recipes[at].amount
  proof recipe_is_fillable(self, at)
  proof row_times_divisor(@sizes, least)
  proof fillable_is_reached(self, least - @sizes.largest())
  proof row_has_the_remainder(@sizes, @recipes, @rows, least - @sizes.largest())
  least
}
