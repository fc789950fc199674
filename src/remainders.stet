// The table of remainders.
//
// Adding a largest pack to an amount doesn't change its remainder by that size. So the table has a
// row for each remainder, with the recipes that reach it, and every amount that can be filled is a
// recipe from its row plus some largest packs.
import ./sizes { PackSize, Sizes }

// A combination of packs.
data Recipe { amount: Int }

pub type Table {
  pub readonly sizes: Sizes,
  recipes: List<Recipe>,   // smallest amount first
  rows: List<List<Size>>,  // for each remainder, the positions of its recipes
}

// Only multiples of the common divisor can be filled, so only they have rows.
fn row_of(sizes: Sizes, amount: Int) -> Int { amount % sizes.largest() / sizes.divisor }

fn Recipe.plus(self, size: PackSize) -> Recipe { Recipe { amount: @amount + size } }

// Starts from no packs, and tries each size on each recipe, smallest result first.
pub fn Table.new(sizes: Sizes) -> Table {
  var table = Table {
    sizes,
    recipes: [],
    rows: List.filled(sizes.largest() / sizes.divisor, List<Size>()),
  }

  table.add(Recipe { amount: 0 })

  // For each size, the number of recipes that it has been tried on.
  var tried = List.filled(sizes.all.size, 0)
  while table.next_recipe(edit tried) is some(recipe) { table.add(recipe) }
  table
}

fn Table.add(edit self, recipe: Recipe) {
  @rows[row_of(@sizes, recipe.amount)].push(@recipes.size)
  @recipes.push(recipe)
}

// Returns the smallest recipe that's one pack more than a known one and is worth adding.
fn Table.next_recipe(self, edit tried: [Int]) -> Recipe? {
  var best: Recipe? = none
  for at, size in @sizes.all {
    while tried[at] < @recipes.size {
      candidate = @recipes[tried[at]].plus(size)
      if @rows[row_of(@sizes, candidate.amount)].is_empty() {
        if best is not some(other) or candidate.amount < other.amount { best = candidate }
        break
      }

      tried[at] += 1
    }
  }

  best
}

pub fn Table.can_fill(self, amount: Int) -> Bool {
  amount >= 0
    and amount % @sizes.divisor == 0
    and @rows[row_of(@sizes, amount)].any(at => @recipes[at].amount <= amount)
}

// Returns the least amount that can be filled in each row.
pub fn Table.least_amounts(self) -> List<Int> {
  @rows.map(row => {
    least = row.map(at => @recipes[at].amount).min()
    least else panic("by Bezout's identity, the sizes reach every multiple of their divisor")
  })
}
