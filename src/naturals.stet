// Arithmetic between Ints, and orders of any size.
import big { Nat, NatDivision }
import ./sizes { PackSize }

pub fn nat(number: Int) -> Nat { Nat.from_u64(u64(number)) }

pub fn int(number: Nat) -> Int { Int(number.to_u64() else panic("it's less than an Int")) }

pub fn divide(number: Nat, size: PackSize) -> NatDivision {
  number.div_rem(nat(size)) else panic("no size is 0")
}
