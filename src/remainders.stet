// The table of remainders.
//
// Adding a largest pack to an amount doesn't change its remainder by that size. So the table has a
// row for each remainder, with the recipes that reach it, and every amount that can be filled is a
// recipe from its row plus some largest packs.
//
// A combination's *slack* is how much more it would hold if all its packs were the largest. Of two
// that make the same amount, the one with less slack has fewer packs. Largest packs add no slack,
// so an order's best recipe is the one in its row with the least. But that recipe may be more than
// a small order asks for, so a row keeps each recipe that has less slack than all the smaller ones.
part proofs/remainders

import big { Nat }
import ./combinations {
  Combination, amount_of, has_at_most, is_fillable, is_gap, makes, needs_at_least,
}
import ./sizes { Sizes }

// A combination of packs. All but the first, which has no packs, are an earlier one plus one pack.
data Recipe {
  amount: Int,
  slack: Int,
  parent: Size,  // the position of that earlier recipe
  added: Size,   // the position of that pack's size
}

pub type Table {
  pub readonly sizes: Sizes,
  // The fewest packs are known up to here. Beyond it, the table only knows what can be filled,
  // which takes just one recipe in each row.
  pub readonly largest_order: Nat,
  // From this amount on, every answer repeats, with one more largest pack each time.
  pub readonly repeats_from: Int,
  recipes: List<Recipe>,
  rows: List<List<Size>>,  // for each remainder, the positions of its recipes
}
  claim are_real(@sizes, @recipes)
  claim are_filed(@sizes, @recipes, @rows)
  claim are_complete(@sizes, @largest_order.value(), @recipes)
  claim every recipe in @recipes { recipe.amount <= @repeats_from }
  claim any recipe in @recipes { recipe.amount == @repeats_from }

// A table that's still being made.
type Draft { sizes: Sizes, largest_order: Nat, recipes: List<Recipe>, rows: List<List<Size>> }
  claim are_real(@sizes, @recipes)
  claim are_filed(@sizes, @recipes, @rows)

// Only multiples of the common divisor can be filled, so only they have rows.
fn row_of(sizes: Sizes, amount: Int) -> Int { amount % sizes.largest() / sizes.divisor }

// Starts from no packs, and tries each size on each recipe, smallest result first.
pub fn Table.new(sizes: Sizes, largest_order: Nat = Nat.zero()) -> Table {
  claim result.sizes == sizes and result.largest_order == largest_order

  var draft = Draft.new(sizes, largest_order)

  // For each size, the number of recipes that it has been tried on.
  var tried = List.filled(sizes.all.size, 0)
  while draft.next_recipe(edit tried) is some(recipe) {
    invariant draft.sizes == sizes and draft.largest_order == largest_order

    // Whatever has been tried is covered, so the table is complete when nothing is left to try.
    invariant draft.has_tried(tried)

    draft.add(recipe)
  }

  repeats_from = draft.recipes.max_by(recipe => recipe.amount)?.amount else panic("no recipes")
  Table { sizes, largest_order, repeats_from, recipes: take draft.recipes, rows: take draft.rows }
}

fn Draft.new(sizes: Sizes, largest_order: Nat) -> Draft {
  var rows = List.filled(sizes.largest() / sizes.divisor, List<Size>())
  rows[0].push(0)
  Draft {
    sizes,
    largest_order,
    recipes: [Recipe { amount: 0, slack: 0, parent: 0, added: 0 }],
    rows,
  }
}

fn Draft.add(edit self, recipe: Recipe) {
  proved require follows(@sizes, @recipes, @recipes.size, recipe)
  claim @recipes == old @recipes + [recipe]

  @rows[row_of(@sizes, recipe.amount)].push(@recipes.size)
  @recipes.push(recipe)
}

// Returns the smallest recipe that's one pack more than a known one and is worth adding.
fn Draft.next_recipe(self, edit tried: [Int]) -> Recipe? {
  proved require @has_tried(tried)
  claim @has_tried(tried)
  claim if result is some(recipe) { follows(@sizes, @recipes, @recipes.size, recipe) }
  claim if result is none {
    every count in tried { count == @recipes.size }
  }

  var best: Recipe? = none
  for added in 0..@sizes.all.size {
    while tried[added] < @recipes.size and @is_outdone(@extend(tried[added], added)) {
      invariant if best is none {
        every count in tried[..added] { count == @recipes.size }
      }

      tried[added] += 1
    }

    if tried[added] == @recipes.size { continue }
    candidate = @extend(tried[added], added)
    if best is not some(other) or candidate.comes_before(other) { best = candidate }
  }

  best
}

fn Draft.extend(self, parent: Size, added: Size) -> Recipe {
  claim follows(@sizes, @recipes, @recipes.size, result)
  claim result.parent == parent and result.added == added

  size = @sizes.all[added]
  Recipe {
    amount: @recipes[parent].amount + size,
    slack: @recipes[parent].slack + (@sizes.largest() - size),
    parent,
    added,
  }
}

fn Recipe.comes_before(self, other: Recipe) -> Bool {
  (@amount, @slack) < (other.amount, other.slack)
}

// Less slack means fewer packs. With the same slack, the smaller recipe leaves room for more of the
// largest size.
fn Recipe.is_better_than(self, other: Recipe) -> Bool {
  (@slack, @amount) < (other.slack, other.amount)
}

// A row's last recipe has its least slack, so there's no need to look at the others.
fn Draft.is_outdone(self, candidate: Recipe) -> Bool {
  proved require candidate.amount >= 0, candidate.amount % @sizes.divisor == 0
  claim if result {
    covers(@sizes, @largest_order.value(), @recipes, candidate.amount, candidate.slack)
  }

  at = @rows[row_of(@sizes, candidate.amount)].last() else return false
  rival = @recipes[at]
  proof same_row(@sizes, rival.amount, candidate.amount)
  is_beyond_orders = @largest_order.to_u64() is some(limit) and candidate.amount > limit
  rival.amount <= candidate.amount and (rival.slack <= candidate.slack or is_beyond_orders)
}

pub fn Table.can_fill(self, amount: Int) -> Bool {
  claim result == is_fillable(@sizes.all, amount)

  proof fillable_is_reached(self, amount)
  @best_recipe(amount) is not none
}

// Returns the position of the recipe that makes `amount` with the fewest packs.
fn Table.best_recipe(self, amount: Int) -> Size? {
  claim (result is not none) == any recipe in @recipes { leads_to(@sizes, recipe, amount) }
  claim if result is some(at) {
    at < @recipes.size and leads_to(@sizes, @recipes[at], amount)
  }

  claim if result is some(at) {
    every recipe in @recipes {
      if leads_to(@sizes, recipe, amount) { not recipe.is_better_than(@recipes[at]) }
    }
  }

  proof row_has_the_remainder(self, amount)
  if amount < 0 or amount % @sizes.divisor != 0 { return none }

  row = @rows[row_of(@sizes, amount)]
  var best: Size? = none
  for done, at in row {
    invariant every seen in row[..done] {
      if @recipes[seen].amount <= amount {
        best is some(chosen) and not @recipes[seen].is_better_than(@recipes[chosen])
      }
    }

    if @recipes[at].amount > amount { continue }
    if best is not some(other) or @recipes[at].is_better_than(@recipes[other]) { best = at }
  }

  best
}

// Returns how many packs of each size make `amount`, or none if it's impossible.
pub fn Table.fewest_packs(self, amount: Int) -> List<Int>? {
  require @largest_order.to_u64() is not some(limit) or amount <= limit
  claim (result is not none) == is_fillable(@sizes.all, amount)
  claim if result is some(counts) {
    counts.size == @sizes.all.size
      and (every count in counts { count >= 0 })
      and amount_of(@sizes.all, counts) == amount
  }

  // `best_is_fewest` and `best_has_most_largest` turn these into facts about every combination.
  claim if result is some(counts) { @is_best(amount, counts.sum()) }
  claim if result is some(counts) { @wins_ties(amount, counts.sum(), counts[counts.size - 1]) }

  proof fillable_is_reached(self, amount)
  var at = try @best_recipe(amount)
  spec slack = @recipes[at].slack
  spec room = amount - @recipes[at].amount
  var counts = List.filled(@sizes.all.size, 0)
  counts[counts.size - 1] = (amount - @recipes[at].amount) / @sizes.largest()
  prove counts[counts.size - 1] * @sizes.largest() == amount - @recipes[at].amount by {
    same_remainder(@recipes[at].amount, amount, @sizes.largest())
  }

  while at > 0 {
    invariant every count in counts { count >= 0 }
    invariant counts[counts.size - 1] * @sizes.largest() >= room
    invariant amount_of(@sizes.all, counts) + @recipes[at].amount == amount
    invariant counts.sum() * @sizes.largest() + @recipes[at].amount + @recipes[at].slack
      == amount + slack

    proof combinations.amount_of_one_more(@sizes.all, counts, @recipes[at].added)
    counts[@recipes[at].added] += 1
    at = @recipes[at].parent
  }

  counts
}

// Returns the least amount that can be filled in each row.
pub fn Table.least_amounts(self) -> List<Int> {
  claim result.size == @sizes.largest() / @sizes.divisor
  claim every row, least in result { starts_row(@sizes, row, least) and least <= @repeats_from }

  List.filled_by(@rows.size, row => @least_amount(row))
}

pub spec fn starts_row(sizes: Sizes, row: Int, least: Int) -> Bool {
  least >= 0
    and least % sizes.largest() == row * sizes.divisor
    and is_fillable(sizes.all, least)
    and not is_fillable(sizes.all, least - sizes.largest())
}

fn Table.least_amount(self, row: Size) -> Int {
  claim starts_row(@sizes, row, result) and result <= @repeats_from

  at = @rows[row].min_by(at => @recipes[at].amount)
    else panic("by Bezout's identity, the sizes reach every multiple of their divisor")
  least = @recipes[at].amount
  proof recipe_is_fillable(self, at)
  proof row_times_divisor(@sizes, least)
  proof fillable_is_reached(self, least - @sizes.largest())
  proof row_has_the_remainder(self, least - @sizes.largest())
  least
}
