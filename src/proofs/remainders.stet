// Why the table of remainders is right. Every recipe is real, so what the table fills can be
// filled. And no pack leads from a recipe to anything that the table doesn't cover, so by induction
// on the packs it covers every combination.
part of remainders

spec fn row_number(sizes: Sizes, amount: Int) -> Int { amount % sizes.largest() / sizes.divisor }

// `recipe` is some packs more than a recipe that's before the position `at`.
spec fn follows(sizes: Sizes, recipes: [Recipe], at: Int, recipe: Recipe) -> Bool {
  recipe.parent < at <= recipes.size
    and recipe.added < sizes.all.size
    and recipe.amount == recipes[recipe.parent].amount + recipe.count * sizes.all[recipe.added]
    and recipe.slack
      == recipes[recipe.parent].slack + recipe.count * (sizes.largest() - sizes.all[recipe.added])
    and recipe.amount >= 0
    and recipe.amount % sizes.divisor == 0
}

spec fn are_real(sizes: Sizes, recipes: [Recipe]) -> Bool {
  recipes.size > 0
    and recipes[0] == Recipe { amount: 0, slack: 0, parent: 0, added: 0, count: 0 }
    and every at in 1..recipes.size { follows(sizes, recipes, at, recipes[at]) }
}

// Each row lists the recipes with its remainder, and no others.
spec fn are_filed(sizes: Sizes, recipes: [Recipe], rows: [List<Size>]) -> Bool {
  rows.size == sizes.largest() / sizes.divisor and every row in 0..rows.size {
    every at: Size {
      rows[row].has(at) == (at < recipes.size and row_number(sizes, recipes[at].amount) == row)
    }
  }
}

spec fn is_same_row(sizes: Sizes, a: Int, b: Int) -> Bool {
  a % sizes.largest() == b % sizes.largest()
}

// `amount` is the recipe plus some largest packs.
spec fn leads_to(sizes: Sizes, recipe: Recipe, amount: Int) -> Bool {
  recipe.amount <= amount and is_same_row(sizes, recipe.amount, amount)
}

spec fn is_as_good(recipe: Recipe, amount: Int, slack: Int) -> Bool {
  recipe.slack < slack or recipe.slack == slack and recipe.amount <= amount
}

// For this purpose, the recipe will do in place of packs with this amount and slack.
spec fn replaces(sizes: Sizes, purpose: Purpose, recipe: Recipe, amount: Int, slack: Int) -> Bool {
  is_same_row(sizes, recipe.amount, amount) and match purpose {
    :orders_up_to(largest) =>
      recipe.amount <= amount and (recipe.slack <= slack or amount > largest)
    :bulk_orders => is_as_good(recipe, amount, slack)
  }
}

spec fn covers(sizes: Sizes, purpose: Purpose, recipes: [Recipe], amount: Int, slack: Int) -> Bool {
  any recipe in recipes { replaces(sizes, purpose, recipe, amount, slack) }
}

spec fn covers_next(
  sizes: Sizes,
  purpose: Purpose,
  recipes: [Recipe],
  recipe: Recipe,
  size: Int,
) -> Bool {
  covers(sizes, purpose, recipes, recipe.amount + size, recipe.slack + sizes.largest() - size)
}

spec fn are_complete(sizes: Sizes, purpose: Purpose, recipes: [Recipe]) -> Bool {
  every recipe in recipes {
    every size in sizes.all { covers_next(sizes, purpose, recipes, recipe, size) }
  }
}

spec fn Draft.has_tried(self, tried: [Int]) -> Bool {
  tried.size == @sizes.all.size and every added in 0..tried.size {
    0 <= tried[added] <= @recipes.size and every at in 0..tried[added] {
      covers_next(@sizes, @purpose, @recipes, @recipes[at], @sizes.all[added])
    }
  }
}

proof fn same_remainder(a: Int, b: Int, divisor: Int) {
  require 0 <= a <= b, divisor > 0, a % divisor == b % divisor
  claim (b - a) / divisor * divisor == b - a
}

proof fn same_row(sizes: Sizes, a: Int, b: Int) {
  require a >= 0, b >= 0, a % sizes.divisor == 0
  claim (a % sizes.largest() == b % sizes.largest())
    == (b % sizes.divisor == 0 and row_number(sizes, a) == row_number(sizes, b))
  claim 0 <= row_number(sizes, a) < sizes.largest() / sizes.divisor
}

pub proof fn row_times_divisor(sizes: Sizes, amount: Int) {
  require amount >= 0
  claim (amount % sizes.divisor == 0) == (amount % sizes.largest() % sizes.divisor == 0)
  claim if amount % sizes.divisor == 0 {
    amount % sizes.largest() == amount % sizes.largest() / sizes.divisor * sizes.divisor
      and 0 <= amount % sizes.largest() / sizes.divisor < sizes.largest() / sizes.divisor
  }
}

proof fn row_has_the_remainder(sizes: Sizes, recipes: [Recipe], rows: [List<Size>], amount: Int) {
  require are_real(sizes, recipes), are_filed(sizes, recipes, rows), recipes.size <= Size.largest()
  claim every at, recipe in recipes {
    recipe.amount >= 0
      and if amount >= 0 {
        is_same_row(sizes, recipe.amount, amount)
          == (amount % sizes.divisor == 0 and rows[row_number(sizes, amount)].has(at))
      }
  }

  if amount >= 0 {
    prove every recipe in recipes {
      is_same_row(sizes, recipe.amount, amount)
        == (amount % sizes.divisor == 0
          and row_number(sizes, recipe.amount) == row_number(sizes, amount))
    } by {
      same_row(sizes, recipe.amount, amount)
    }
  }
}

proof fn recipe_is_fillable(table: Table, at: Int) {
  require 0 <= at < table.recipes.size
  claim is_fillable(table.sizes.all, table.recipes[at].amount)
  decreases at

  if at == 0 {
    combinations.zero_is_fillable(table.sizes.all)
  } else {
    spec recipe = table.recipes[at]
    recipe_is_fillable(table, recipe.parent)
    spec size = table.sizes.all[recipe.added]
    combinations.more_packs_are_fillable(
      table.sizes.all,
      table.recipes[recipe.parent].amount,
      size,
      recipe.count,
    )
  }
}

proof fn combination_is_covered(
  sizes: Sizes,
  purpose: Purpose,
  recipes: [Recipe],
  packs: [Int],
  amount: Int,
) {
  require are_real(sizes, recipes), are_complete(sizes, purpose, recipes)
  require makes(sizes.all, packs, amount)
  claim amount >= 0
  claim covers(sizes, purpose, recipes, amount, packs.size * sizes.largest() - amount)
  decreases packs.size

  if packs.size > 0 {
    spec size = packs[packs.size - 1]
    combination_is_covered(sizes, purpose, recipes, packs[..packs.size - 1], amount - size)
    prove every recipe in recipes { covers_next(sizes, purpose, recipes, recipe, size) }
  }
}

proof fn fillable_is_reached(table: Table, amount: Int) {
  claim is_fillable(table.sizes.all, amount)
    == any recipe in table.recipes { leads_to(table.sizes, recipe, amount) }

  prove every way: Combination {
    if makes(table.sizes.all, way.packs, amount) {
      any recipe in table.recipes { leads_to(table.sizes, recipe, amount) }
    }
  } by {
    spec purpose = Purpose.orders_up_to(table.largest_order)
    combination_is_covered(table.sizes, purpose, table.recipes, way.packs, amount)
  }

  prove every at, recipe in table.recipes {
    if leads_to(table.sizes, recipe, amount) { is_fillable(table.sizes.all, amount) }
  } by {
    spec largest = table.sizes.largest()
    recipe_is_fillable(table, at)
    combinations.more_packs_are_fillable(
      table.sizes.all,
      recipe.amount,
      largest,
      (amount - recipe.amount) / largest,
    )
  }
}

// The recipe is as good as any combination that largest packs would bring up to `order`.
spec fn is_unbeaten(sizes: Sizes, recipe: Recipe, order: Int) -> Bool {
  every way: Combination {
    amount = way.packs.sum()
    if makes(sizes.all, way.packs, amount)
        and amount <= order
        and is_same_row(sizes, amount, order) {
      is_as_good(recipe, amount, way.packs.size * sizes.largest() - amount)
    }
  }
}

// Each such combination is covered by a recipe, and `best` is as good as that one.
proof fn best_is_unbeaten(
  sizes: Sizes,
  purpose: Purpose,
  recipes: [Recipe],
  best: Recipe,
  order: Int,
) {
  require are_real(sizes, recipes), are_complete(sizes, purpose, recipes)
  require if purpose is :orders_up_to(largest) { order <= largest }
  require every recipe in recipes {
    if is_same_row(sizes, recipe.amount, order)
        and (recipe.amount <= order or purpose is :bulk_orders) {
      is_as_good(best, recipe.amount, recipe.slack)
    }
  }

  claim is_unbeaten(sizes, best, order)

  prove every way: Combination {
    amount = way.packs.sum()
    if makes(sizes.all, way.packs, amount)
        and amount <= order
        and is_same_row(sizes, amount, order) {
      is_as_good(best, amount, way.packs.size * sizes.largest() - amount)
    }
  } by {
    combination_is_covered(sizes, purpose, recipes, way.packs, way.packs.sum())
  }
}

// The recipe has `count` packs, and `bulk` largest packs bring it up to `order`.
proof fn unbeaten_is_best(sizes: Sizes, recipe: Recipe, count: Int, bulk: Int, order: Int) {
  require is_unbeaten(sizes, recipe, order), recipe.amount + bulk * sizes.largest() == order
  require count * sizes.largest() == recipe.amount + recipe.slack
  claim needs_at_least(sizes.all, order, count + bulk)
  claim has_at_most(sizes.all, order, count + bulk, sizes.largest(), bulk)

  spec largest = sizes.largest()
  prove every way: Combination {
    if makes(sizes.all, way.packs, order) and way.packs.size == count + bulk {
      way.packs.count_of(largest) <= bulk
    }
  } by {
    // Take a rival's largest packs away. What's left has the recipe's slack, so it's no smaller.
    spec left = order - way.packs.count_of(largest) * largest
    spec others = Combination { packs: way.packs.filter(pack => pack != largest) }
    combinations.others_make_the_rest(sizes.all, way.packs, order, largest)
    prove 0 <= left <= order
    prove is_same_row(sizes, left, order)
    prove is_as_good(recipe, left, others.packs.size * largest - left)
    prove recipe.amount <= left
  }
}

pub proof fn fillable_repeats(table: Table, amount: Int, bulk: Int) {
  require bulk == 0 or bulk > 0 and amount >= table.repeats_from
  claim is_fillable(table.sizes.all, amount + bulk * table.sizes.largest())
    == is_fillable(table.sizes.all, amount)

  spec order = amount + bulk * table.sizes.largest()

  // The same recipes lead to both.
  fillable_is_reached(table, amount)
  fillable_is_reached(table, order)
}

pub proof fn repeats_from_is_fillable(table: Table) {
  claim table.repeats_from >= 0 and is_fillable(table.sizes.all, table.repeats_from)

  fillable_is_reached(table, table.repeats_from)
}

pub proof fn fillable_is_multiple(table: Table, amount: Int) {
  claim if is_fillable(table.sizes.all, amount) {
    amount >= 0 and amount % table.sizes.divisor == 0
  }

  fillable_is_reached(table, amount)
}

// Nothing can be filled between one multiple of the divisor and the next.
pub proof fn gap_follows_multiple(table: Table, multiple: Int) {
  require multiple % table.sizes.divisor == 0
  claim is_gap(table.sizes.all, multiple + 1, multiple + table.sizes.divisor)

  prove every amount in multiple + 1..multiple + table.sizes.divisor {
    not is_fillable(table.sizes.all, amount)
  } by {
    fillable_is_multiple(table, amount)
  }
}

pub proof fn gap_repeats(table: Table, low: Int, high: Int, bulk: Int) {
  require is_gap(table.sizes.all, low, high), bulk == 0 or bulk > 0 and low >= table.repeats_from
  claim is_gap(
    table.sizes.all,
    low + bulk * table.sizes.largest(),
    high + bulk * table.sizes.largest(),
  )

  spec shift = bulk * table.sizes.largest()
  prove every amount in low + shift..high + shift { not is_fillable(table.sizes.all, amount) } by {
    fillable_repeats(table, amount - shift, bulk)
  }
}
