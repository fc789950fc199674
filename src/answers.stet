// What an order is told.
import big { Nat }
import ./sizes { PackSize }

pub data Packs { size: PackSize, count: Nat }

pub type Answer =
  | filled(List<Packs>)                 // how many of each size, smallest first
  | impossible(below: Nat, above: Nat)  // the nearest amounts that can be filled

pub spec fn number_of_packs(packs: [Packs]) -> Int {
  packs.sum(some_packs => some_packs.count.value())
}
