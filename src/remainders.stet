// The table of remainders.
//
// Adding a largest pack to an amount doesn't change its remainder by that size. So the table has a
// row for each remainder, with the recipes that reach it, and every amount that can be filled is a
// recipe from its row plus some largest packs.
//
// A combination's *slack* is how much more it would hold if all its packs were the largest. Of two
// that make the same amount, the one with less slack has fewer packs. Largest packs add no slack,
// so an order's best recipe is the one in its row with the least. But that recipe may be more than
// a small order asks for, so a row keeps each recipe that has less slack than all the smaller ones.
import big { Nat }
import ./sizes { Sizes }

// A combination of packs. All but the first, which has no packs, are an earlier one plus one pack.
data Recipe {
  amount: Int,
  slack: Int,
  parent: Size,  // the position of that earlier recipe
  added: Size,   // the position of that pack's size
}

pub type Table {
  pub readonly sizes: Sizes,
  // The fewest packs are known up to here. Beyond it, the table only knows what can be filled,
  // which takes just one recipe in each row.
  pub readonly largest_order: Nat,
  recipes: List<Recipe>,   // smallest amount first
  rows: List<List<Size>>,  // for each remainder, the positions of its recipes
}

// Only multiples of the common divisor can be filled, so only they have rows.
fn row_of(sizes: Sizes, amount: Int) -> Int { amount % sizes.largest() / sizes.divisor }

// Starts from no packs, and tries each size on each recipe, smallest result first.
pub fn Table.new(sizes: Sizes, largest_order: Nat = Nat.zero()) -> Table {
  var table = Table {
    sizes,
    largest_order,
    recipes: [],
    rows: List.filled(sizes.largest() / sizes.divisor, List<Size>()),
  }

  table.add(Recipe { amount: 0, slack: 0, parent: 0, added: 0 })

  // For each size, the number of recipes that it has been tried on.
  var tried = List.filled(sizes.all.size, 0)
  while table.next_recipe(edit tried) is some(recipe) { table.add(recipe) }
  table
}

fn Table.add(edit self, recipe: Recipe) {
  @rows[row_of(@sizes, recipe.amount)].push(@recipes.size)
  @recipes.push(recipe)
}

// Returns the smallest recipe that's one pack more than a known one and is worth adding.
fn Table.next_recipe(self, edit tried: [Int]) -> Recipe? {
  var best: Recipe? = none
  for added in 0..@sizes.all.size {
    while tried[added] < @recipes.size {
      candidate = @extend(tried[added], added)
      if not @is_outdone(candidate) {
        if best is not some(other) or candidate.comes_before(other) { best = candidate }
        break
      }

      tried[added] += 1
    }
  }

  best
}

fn Table.extend(self, parent: Size, added: Size) -> Recipe {
  size = @sizes.all[added]
  Recipe {
    amount: @recipes[parent].amount + size,
    slack: @recipes[parent].slack + (@sizes.largest() - size),
    parent,
    added,
  }
}

fn Recipe.comes_before(self, other: Recipe) -> Bool {
  (@amount, @slack) < (other.amount, other.slack)
}

// A row's last recipe has its least slack, so there's no need to look at the others.
fn Table.is_outdone(self, candidate: Recipe) -> Bool {
  at = @rows[row_of(@sizes, candidate.amount)].last() else return false
  rival = @recipes[at]
  is_beyond_orders = @largest_order.to_u64() is some(limit) and candidate.amount > limit
  rival.amount <= candidate.amount and (rival.slack <= candidate.slack or is_beyond_orders)
}

pub fn Table.can_fill(self, amount: Int) -> Bool { @best_recipe(amount) is not none }

// Returns the position of the recipe that makes `amount` with the fewest packs.
fn Table.best_recipe(self, amount: Int) -> Size? {
  if amount < 0 or amount % @sizes.divisor != 0 { return none }
  var best: Size? = none
  for at in @rows[row_of(@sizes, amount)] {
    if @recipes[at].amount > amount { continue }
    if best is not some(other) or @recipes[at].slack < @recipes[other].slack { best = at }
  }

  best
}

// Returns how many packs of each size make `amount`, or none if it's impossible.
pub fn Table.fewest_packs(self, amount: Int) -> List<Int>? {
  require @largest_order.to_u64() is not some(limit) or amount <= limit

  var at = try @best_recipe(amount)
  var counts = List.filled(@sizes.all.size, 0)
  counts[counts.size - 1] = (amount - @recipes[at].amount) / @sizes.largest()
  while at > 0 {
    counts[@recipes[at].added] += 1
    at = @recipes[at].parent
  }

  counts
}

// Returns an amount from which every answer repeats, with one more largest pack each time.
pub fn Table.repeats_from(self) -> Int { @recipes[@recipes.size - 1].amount }

// Returns the least amount that can be filled in each row.
pub fn Table.least_amounts(self) -> List<Int> {
  @rows.map(row => {
    least = row.map(at => @recipes[at].amount).min()
    least else panic("by Bezout's identity, the sizes reach every multiple of their divisor")
  })
}
