// The pack sizes on sale.
import ./numerals { is_number, number_in }

// No real pack is larger, and the tables of remainders grow with the largest size.
pub const max_size = 10_000_000

pub type PackSize = Int where 1 <= it <= max_size

pub fn packs_to_hold(amount: i128, size: PackSize) -> i128 { (amount + size - 1) / size }

pub type Sizes {
  pub readonly all: List<PackSize>,  // smallest first, with no repeats
  pub readonly divisor: PackSize,    // the greatest that they have in common
}
  claim @all.size > 0
  claim every size in @all { size <= @all[@all.size - 1] }
  claim every at in 1..@all.size { @all[at - 1] < @all[at] }
  claim divides_all(@divisor, @all)
  claim every other: PackSize {
    if divides_all(other, @all) { other <= @divisor }
  }

pub spec fn divides_all(divisor: PackSize, sizes: [PackSize]) -> Bool {
  every size in sizes { size % divisor == 0 }
}

spec fn has_no_repeats(sizes: [PackSize]) -> Bool {
  every at, size in sizes {
    every earlier in 0..at { sizes[earlier] != size }
  }
}

// The sizes may come in any order. Returns none if there are none.
pub fn Sizes.of(sizes: [PackSize]) -> Sizes? {
  proved require has_no_repeats(sizes)
  claim (result is none) == sizes.is_empty()
  claim if result is some(made) {
    every size: PackSize { made.all.has(size) == sizes.has(size) }
  }

  all = sizes.sorted()
  var divisor = try all.first()
  for size in all {
    invariant every other: PackSize {
      if divides_all(other, all) { divisor % other == 0 }
    }

    divisor = divisor.gcd(size)
  }

  Sizes { all, divisor }
}

pub fn Sizes.largest(self) -> PackSize {
  claim @all.has(result) and every size in @all { size <= result }

  @all[@all.size - 1]
}

// Returns none if that's the only size.
pub fn Sizes.without(self, size: PackSize) -> Sizes? {
  claim (result is none) == every other in @all { other == size }
  claim if result is some(rest) {
    every other: PackSize { rest.all.has(other) == (@all.has(other) and other != size) }
  }

  Sizes.of(@all.filter(other => other != size))
}

pub spec fn is_size_list(text: [u8]) -> Bool { are_size_texts(text.parts(',')) }

// Each is a number in range, and none is the same number as an earlier one.
spec fn are_size_texts(parts: [[u8]]) -> Bool {
  every at, part in parts {
    is_number(part)
      and 1 <= number_in(part) <= 10_000_000
      and every earlier in 0..at { number_in(parts[earlier]) != number_in(part) }
  }
}

// Each size that was typed is there once, smallest first, and there are no others.
pub spec fn are_typed_sizes(text: [u8], sizes: [PackSize]) -> Bool {
  (every part in text.parts(',') {
    any size in sizes { size == number_in(part) }
  })
    and (every size in sizes {
      any part in text.parts(',') { size == number_in(part) }
    })
    and every at in 1..sizes.size { sizes[at - 1] < sizes[at] }
}

// Reads a list such as "6,9,20". A repeat is refused, as it may be part of a size such as 1,500.
pub fn Sizes.parse(text: Str) -> Sizes? {
  claim (result is not none) == is_size_list(text)
  claim if result is some(sizes) { are_typed_sizes(text, sizes.all) }

  var sizes = List<PackSize>()
  for part in text.split(',') {
    invariant sizes.size + _rest.remaining().size == text.parts(',').size
    invariant _rest.remaining() == text.parts(',')[sizes.size..]
    invariant are_size_texts(text.parts(',')[..sizes.size])
    invariant every at, size in sizes { size == number_in(text.parts(',')[at]) }

    size = try PackSize.of(try part.trim().parse_digits(10))
    if sizes.has(size) { return none }
    sizes.push(size)
  }

  Sizes.of(sizes)
}
