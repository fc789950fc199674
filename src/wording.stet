// What a true report says, byte for byte. report.stet is proved to write just this, so a change of
// wording goes in both. Keep them apart, or one slip would change the code and its claim together.
import ./gaps { Gaps }
import ./orders { Answer, Packs, number_of_packs }

pub spec fn digits(number: Int) -> [u8] { signed_decimal(number) }

pub spec fn counted(count: Int, one: [u8], many: [u8]) -> [u8] {
  digits(count) + " " + if count == 1 { one } else { many }
}

pub spec fn gaps_wording(gaps: Gaps) -> [u8] {
  match gaps {
    :no_gaps => "Every order can be filled."
    :up_to(largest, count) => "The largest unfillable order is "
      + digits(largest)
      + ". In all, "
      + counted(count, "quantity", "quantities")
      + " can't be filled."
    :endless(divisor) =>
      "Unfillable orders never end: every size is a multiple of " + digits(divisor) + "."
  }
}

// Each size that's used, largest first.
pub spec fn pack_terms(packs: [Packs]) -> [List<u8>] {
  packs.reversed()
    .filter(used => used.count.value() > 0)
    .map(used => digits(used.count.value()) + " x " + digits(used.size))
}

pub spec fn packs_wording(packs: [Packs]) -> [u8] {
  if number_of_packs(packs) == 0 { return "no packs" }
  pack_terms(packs).join(" + ") + " (" + counted(number_of_packs(packs), "pack", "packs") + ")"
}

pub spec fn answer_wording(outcome: Answer) -> [u8] {
  match outcome {
    :filled(packs) => packs_wording(packs)
    :impossible(below, above) => if below.value() == 0 {
      "impossible, nearest is " + digits(above.value()) + " (nothing below)"
    } else {
      "impossible, nearest are " + digits(below.value()) + " and " + digits(above.value())
    }
  }
}
