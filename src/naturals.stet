// Arithmetic between Ints, and orders of any size.
import big { Integer, Nat, NatDivision }
import ./sizes { PackSize }

pub fn nat(number: Int) -> Nat { Nat.from_u64(u64(number)) }

pub fn int(number: Nat) -> Int { Int(number.to_u64() else panic("it's less than an Int")) }

pub fn wide_nat(number: i128) -> Nat {
  require number >= 0

  Integer.from_i128(number).magnitude
}

pub fn wide_int(number: Nat) -> i128 {
  number.to_integer().to_i128() else panic("it's less than an i128")
}

pub fn divide(number: Nat, size: PackSize) -> NatDivision {
  number.div_rem(nat(size)) else panic("no size is 0")
}
