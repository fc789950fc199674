// Why the table of remainders is right. Every recipe is real, so what the table fills can be
// filled. And no pack leads from a recipe to anything that the table doesn't cover, so by induction
// on the packs it covers every combination.
part of remainders

spec fn row_number(sizes: Sizes, amount: Int) -> Int { amount % sizes.largest() / sizes.divisor }

// `recipe` is one pack more than a recipe that's before the position `at`.
spec fn follows(sizes: Sizes, recipes: [Recipe], at: Int, recipe: Recipe) -> Bool {
  recipe.parent < at <= recipes.size
    and recipe.added < sizes.all.size
    and recipe.amount == recipes[recipe.parent].amount + sizes.all[recipe.added]
    and recipe.slack == recipes[recipe.parent].slack + sizes.largest() - sizes.all[recipe.added]
    and recipe.amount >= 0
    and recipe.amount % sizes.divisor == 0
}

spec fn are_real(sizes: Sizes, recipes: [Recipe]) -> Bool {
  recipes.size > 0
    and recipes[0].amount == 0
    and recipes[0].slack == 0
    and every at in 1..recipes.size { follows(sizes, recipes, at, recipes[at]) }
}

// Each row lists the recipes with its remainder, and no others.
spec fn are_filed(sizes: Sizes, recipes: [Recipe], rows: [List<Size>]) -> Bool {
  rows.size == sizes.largest() / sizes.divisor and every row in 0..rows.size {
    every at: Size {
      rows[row].has(at) == (at < recipes.size and row_number(sizes, recipes[at].amount) == row)
    }
  }
}

// `amount` is the recipe plus some largest packs.
spec fn leads_to(sizes: Sizes, recipe: Recipe, amount: Int) -> Bool {
  recipe.amount <= amount and recipe.amount % sizes.largest() == amount % sizes.largest()
}

// Some recipe leads to `amount`, and with no more slack than this if it could be an order.
spec fn covers(
  sizes: Sizes,
  largest_order: Int,
  recipes: [Recipe],
  amount: Int,
  slack: Int,
) -> Bool {
  any recipe in recipes {
    leads_to(sizes, recipe, amount) and (recipe.slack <= slack or amount > largest_order)
  }
}

spec fn covers_next(
  sizes: Sizes,
  largest_order: Int,
  recipes: [Recipe],
  recipe: Recipe,
  size: Int,
) -> Bool {
  covers(sizes, largest_order, recipes, recipe.amount + size, recipe.slack + sizes.largest() - size)
}

spec fn are_complete(sizes: Sizes, largest_order: Int, recipes: [Recipe]) -> Bool {
  every recipe in recipes {
    every size in sizes.all { covers_next(sizes, largest_order, recipes, recipe, size) }
  }
}

spec fn Draft.has_tried(self, tried: [Int]) -> Bool {
  tried.size == @sizes.all.size and every added in 0..tried.size {
    0 <= tried[added] <= @recipes.size and every at in 0..tried[added] {
      covers_next(@sizes, @largest_order.value(), @recipes, @recipes[at], @sizes.all[added])
    }
  }
}

proof fn same_remainder(a: Int, b: Int, divisor: Int) {
  require 0 <= a <= b, divisor > 0, a % divisor == b % divisor
  claim (b - a) / divisor * divisor == b - a
}

proof fn same_row(sizes: Sizes, a: Int, b: Int) {
  require a >= 0, b >= 0, a % sizes.divisor == 0
  claim (a % sizes.largest() == b % sizes.largest())
    == (b % sizes.divisor == 0 and row_number(sizes, a) == row_number(sizes, b))
  claim 0 <= row_number(sizes, a) < sizes.largest() / sizes.divisor
}

pub proof fn row_times_divisor(sizes: Sizes, amount: Int) {
  require amount >= 0
  claim (amount % sizes.divisor == 0) == (amount % sizes.largest() % sizes.divisor == 0)
  claim if amount % sizes.divisor == 0 {
    amount % sizes.largest() == amount % sizes.largest() / sizes.divisor * sizes.divisor
      and 0 <= amount % sizes.largest() / sizes.divisor < sizes.largest() / sizes.divisor
  }
}

proof fn row_has_the_remainder(table: Table, amount: Int) {
  claim every at, recipe in table.recipes {
    leads_to(table.sizes, recipe, amount)
      == (0 <= recipe.amount <= amount
        and amount % table.sizes.divisor == 0
        and table.rows[row_number(table.sizes, amount)].has(at))
  }

  if amount >= 0 {
    prove every recipe in table.recipes {
      (recipe.amount % table.sizes.largest() == amount % table.sizes.largest())
        == (amount % table.sizes.divisor == 0
          and row_number(table.sizes, recipe.amount) == row_number(table.sizes, amount))
    } by {
      same_row(table.sizes, recipe.amount, amount)
    }
  }
}

proof fn recipe_is_fillable(table: Table, at: Int) {
  require 0 <= at < table.recipes.size
  claim is_fillable(table.sizes.all, table.recipes[at].amount)
  decreases at

  if at == 0 {
    combinations.zero_is_fillable(table.sizes.all)
  } else {
    spec recipe = table.recipes[at]
    recipe_is_fillable(table, recipe.parent)
    spec size = table.sizes.all[recipe.added]
    combinations.more_packs_are_fillable(
      table.sizes.all,
      table.recipes[recipe.parent].amount,
      size,
      1,
    )
  }
}

proof fn combination_is_covered(table: Table, packs: [Int], amount: Int) {
  require makes(table.sizes.all, packs, amount)
  claim covers(
    table.sizes,
    table.largest_order.value(),
    table.recipes,
    amount,
    packs.size * table.sizes.largest() - amount,
  )
  decreases packs.size

  if packs.size > 0 {
    spec size = packs[packs.size - 1]
    combination_is_covered(table, packs[..packs.size - 1], amount - size)
    prove every recipe in table.recipes {
      covers_next(table.sizes, table.largest_order.value(), table.recipes, recipe, size)
    }

    prove every recipe in table.recipes {
      if leads_to(table.sizes, recipe, amount - size) {
        (recipe.amount + size) % table.sizes.largest() == amount % table.sizes.largest()
      }
    }
  }
}

proof fn fillable_is_reached(table: Table, amount: Int) {
  claim is_fillable(table.sizes.all, amount)
    == any recipe in table.recipes { leads_to(table.sizes, recipe, amount) }

  prove every way: Combination {
    if makes(table.sizes.all, way.packs, amount) {
      any recipe in table.recipes { leads_to(table.sizes, recipe, amount) }
    }
  } by {
    combination_is_covered(table, way.packs, amount)
  }

  prove every at, recipe in table.recipes {
    if leads_to(table.sizes, recipe, amount) { is_fillable(table.sizes.all, amount) }
  } by {
    spec largest = table.sizes.largest()
    recipe_is_fillable(table, at)
    combinations.more_packs_are_fillable(
      table.sizes.all,
      recipe.amount,
      largest,
      (amount - recipe.amount) / largest,
    )
  }
}

// No recipe makes `amount` with fewer than `count` packs.
pub spec fn Table.is_best(self, amount: Int, count: Int) -> Bool {
  every recipe in @recipes {
    if leads_to(@sizes, recipe, amount) { count * @sizes.largest() - amount <= recipe.slack }
  }
}

// The best recipe for `amount` is also the best for the order that has `bulk` more largest packs.
pub proof fn best_is_fewest(table: Table, amount: Int, count: Int, bulk: Int, order: Int) {
  require table.is_best(amount, count), bulk == 0 or amount >= table.repeats_from
  require order == amount + bulk * table.sizes.largest(), order <= table.largest_order.value()
  claim needs_at_least(table.sizes.all, order, count + bulk)

  prove every way: Combination {
    if makes(table.sizes.all, way.packs, order) { way.packs.size >= count + bulk }
  } by {
    combination_is_covered(table, way.packs, order)
    prove every recipe in table.recipes {
      if leads_to(table.sizes, recipe, order) { leads_to(table.sizes, recipe, amount) }
    }
  }
}

// No recipe that makes `amount` with `count` packs leaves room for more than `of_largest` largest.
pub spec fn Table.wins_ties(self, amount: Int, count: Int, of_largest: Int) -> Bool {
  every recipe in @recipes {
    if leads_to(@sizes, recipe, amount) and recipe.slack <= count * @sizes.largest() - amount {
      amount - recipe.amount <= of_largest * @sizes.largest()
    }
  }
}

// Take a rival's largest packs away, and some recipe covers what's left with no more slack. So that
// recipe has room for all of those packs.
pub proof fn best_has_most_largest(
  table: Table,
  amount: Int,
  count: Int,
  of_largest: Int,
  bulk: Int,
  order: Int,
) {
  require table.wins_ties(amount, count, of_largest), bulk == 0 or amount >= table.repeats_from
  require order == amount + bulk * table.sizes.largest(), order <= table.largest_order.value()
  claim has_at_most(table.sizes.all, order, count + bulk, table.sizes.largest(), of_largest + bulk)

  spec largest = table.sizes.largest()
  prove every way: Combination {
    if makes(table.sizes.all, way.packs, order) and way.packs.size == count + bulk {
      way.packs.count_of(largest) <= of_largest + bulk
    }
  } by {
    spec left = order - way.packs.count_of(largest) * largest
    combinations.others_make_the_rest(table.sizes.all, way.packs, order, largest)
    combination_is_covered(table, way.packs.filter(pack => pack != largest), left)
    prove covers(
      table.sizes,
      table.largest_order.value(),
      table.recipes,
      left,
      count * largest - amount,
    )
    prove left <= order
    prove every recipe in table.recipes {
      if leads_to(table.sizes, recipe, left) { leads_to(table.sizes, recipe, amount) }
    }

    // That recipe is at most `left`, and `wins_ties` says how much room it can have.
    prove amount - left <= of_largest * largest
  }
}

pub proof fn fillable_repeats(table: Table, amount: Int, bulk: Int) {
  require bulk == 0 or bulk > 0 and amount >= table.repeats_from
  claim is_fillable(table.sizes.all, amount + bulk * table.sizes.largest())
    == is_fillable(table.sizes.all, amount)

  spec order = amount + bulk * table.sizes.largest()

  // The same recipes lead to both.
  fillable_is_reached(table, amount)
  fillable_is_reached(table, order)
}

pub proof fn repeats_from_is_fillable(table: Table) {
  claim table.repeats_from >= 0 and is_fillable(table.sizes.all, table.repeats_from)

  fillable_is_reached(table, table.repeats_from)
}

pub proof fn fillable_is_multiple(table: Table, amount: Int) {
  claim if is_fillable(table.sizes.all, amount) {
    amount >= 0 and amount % table.sizes.divisor == 0
  }

  fillable_is_reached(table, amount)
}

// Nothing can be filled between one multiple of the divisor and the next.
pub proof fn gap_follows_multiple(table: Table, multiple: Int) {
  require multiple % table.sizes.divisor == 0
  claim is_gap(table.sizes.all, multiple + 1, multiple + table.sizes.divisor)

  prove every amount in multiple + 1..multiple + table.sizes.divisor {
    not is_fillable(table.sizes.all, amount)
  } by {
    fillable_is_multiple(table, amount)
  }
}

pub proof fn gap_repeats(table: Table, low: Int, high: Int, bulk: Int) {
  require is_gap(table.sizes.all, low, high), bulk == 0 or bulk > 0 and low >= table.repeats_from
  claim is_gap(
    table.sizes.all,
    low + bulk * table.sizes.largest(),
    high + bulk * table.sizes.largest(),
  )

  spec shift = bulk * table.sizes.largest()
  prove every amount in low + shift..high + shift { not is_fillable(table.sizes.all, amount) } by {
    fillable_repeats(table, amount - shift, bulk)
  }
}
