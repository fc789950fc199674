// Works out the fewest packs for every amount near an order. The time that takes is set by the
// sizes and the order's number of digits, and no stock can make it much worse.
//
// Any packs are some *pairs*, and up to two *singles* of each size. The singles hold little, so the
// pairs hold nearly the whole order. Taking one from each pair leaves the same question about half
// the amount and half the stock. So each halving needs only a narrow window of amounts, about as
// wide as all the sizes together.
part proofs/window

import ./scores { Best, Score, is_best }
import ./sizes { PackSize }
import ./stock { Bin }
import ./ways { Way, amount_in, fits, is_best_within, is_held }

// Each pack has this *price*, or one less if it's from the last bin. So the cheapest packs are the
// fewest, and then have the most of the largest size.
const pack_price: i128 = 1 << 62

// The price of an amount that no packs make. All the packs in a Room cost less.
const unmade: i128 = 1 << 125

pub type Room = Int where 0 <= it < 1 << 62

pub type Window {
  pub readonly bins: List<Bin>,
  pub readonly end: Size,  // only the bins before this one are used
  high: Room,
  prices: List<i128>,  // the least for each amount, from `high` down
}
  claim 0 < @end <= @bins.size and @prices.size <= @high + 1
  claim every below, price in @prices { is_stock_price(@bins, @end, @high - below, price) }

spec fn last_count(outline: Best) -> Int { outline.counts.last() else 0 }

// An *outline* has the score of the best packs, and just their count from the last bin.
pub spec fn is_outline(bins: [Bin], end: Int, room: Int, outline: Best) -> Bool {
  opaque
  0 < end <= bins.size
    and outline.counts.size == 1
    and (any way: Way {
      fits(bins, end, way.counts, room)
        and amount_in(bins, way.counts) == outline.score.amount
        and way.counts.sum() == outline.score.packs
        and way.counts[end - 1] == last_count(outline)
    })
    and ways.none_beat(bins, end, room, outline.score.amount, outline.score.packs)
    and every way: Way {
      if fits(bins, end, way.counts, room)
          and amount_in(bins, way.counts) == outline.score.amount
          and way.counts.sum() == outline.score.packs {
        way.counts[end - 1] <= last_count(outline)
      }
    }
}

// Has the amounts from two packs below `room` to one above, which are all that an order asks about.
pub fn Window.around(bins: [Bin], end: Size, room: Room) -> Window {
  proved require 0 < end <= bins.size
  claim result.bins == bins and result.end == end

  size = bins[end - 1].size
  high = Room(room + size)
  limits = List.filled_by(end, at => limit_of(bins[at], high))
  prices = prices_for(bins, limits, room - 2 * size, high)
  prove every below, price in prices { is_stock_price(bins, end, high - below, price) } by {
    limits_are_stock(bins, limits, high, high - below, price)
  }

  Window { bins, end, high, prices }
}

// A bin that can't run out gets a limit that's odd however often it's halved, to save on singles.
fn limit_of(bin: Bin, high: Room) -> Int {
  if bin.count is some(held) and held * bin.size < high { held } else { Int.max_value() }
}

// About how many prices are compared in making the window around `room`.
pub fn cost_of(bins: [Bin], room: i128) -> i128 {
  width = 2 * bins.sum(bin => Int(bin.size))
  var amounts: i128 = 0, high = room
  while high > width {
    amounts += width
    high /= 2
  }

  (amounts + 2 * high) * bins.size
}

// Outlines the best packs within `room`. Returns none if the window doesn't have them.
pub fn Window.best_within(self, room: i128) -> Best? {
  claim if result is some(outline) { is_outline(@bins, @end, room, outline) }

  first = try Size.of(@high - room)
  for below in first..@prices.size {
    price = @prices[below]
    if price >= unmade { continue }
    packs = (price + pack_price - 1) / pack_price
    score = Score { amount: @high - below, packs }
    outline = Best { score, counts: [packs * pack_price - price] }
    proof first_made_is_best(self, room, outline)
    return outline
  }

  none
}

// Returns the least price of each amount from `high` down to `low`, or to 0. Each limit says how
// many packs may be taken from its bin.
fn prices_for(bins: [Bin], limits: [Int], low: Int, high: Room) -> List<i128> {
  proved require limits.size <= bins.size, every limit in limits { limit >= 0 }
  claim are_prices(bins, limits, all_singles(limits), high, result)

  if high == 0 {
    proof nothing_is_free(bins, limits)
    return [0]
  }

  var lowest = low
  for at, limit in limits { lowest -= singles_in(limit) * bins[at].size }
  lowest = max(lowest, 0)

  halves = prices_for(bins, limits.map(limit => pairs_in(limit)), lowest / 2, high / 2)
  var prices = List.filled_by(high - lowest + 1, below => {
    amount = high - below
    half = if amount % 2 == 0 { halves[high / 2 - amount / 2] } else { unmade }
    min(half + half, unmade)  // Multiplying i128s is slower.
  })

  spec var added = limits.map(_ => 0)
  proof pairs_are_priced(bins, limits, high, halves, prices)

  // Each single narrows the window by its size, so the largest go first.
  for at, limit in reverse limits {
    invariant are_prices(bins, limits, added, high, prices) and added.size == limits.size
    invariant every i, singles in added {
      singles == if i < at { 0 } else { singles_in(limits[i]) }
    }

    spec before = added
    for done in 0..singles_in(limit) {
      invariant added == before.with_item_at(at, done)

      spec without = prices
      price = if at == limits.size - 1 { pack_price - 1 } else { pack_price }
      add_single(edit prices, high, bins[at].size, price)
      proof single_is_priced(bins, limits, added, at, high, without, prices)
      spec added = added.with_item_at(at, done + 1)
    }
  }

  prices
}

// One pack is always left as a single, or no odd number of them could be taken.
fn pairs_in(limit: Int) -> Int { (max(limit, 1) - 1) / 2 }

fn singles_in(limit: Int) -> Int { limit - 2 * pairs_in(limit) }

// Lets each amount have one more pack, if that's cheaper.
fn add_single(edit prices: List<i128>, high: Room, size: PackSize, price: i128) {
  claim has_single(old prices, high, size, price, prices)

  end = prices.size - size
  for below in 0..end {
    prices[below] = min(prices[below], prices[below + size] + price)
  }

  // The lowest amounts would have needed some from below the window, unless it goes down to 0.
  if prices.size <= high { prices.truncate(end) }
}
