// Puts the answers into words.
import ./gaps { Gaps, find_gaps }
import ./remainders { Table }
import ./sizes { Sizes }

pub fn report(sizes: Sizes) -> Text {
  table = Table.new(sizes)
  "Pack sizes: {comma_list(sizes.all)}\n{describe_gaps(find_gaps(table))}\n"
}

fn describe_gaps(gaps: Gaps) -> Text {
  match gaps {
    :no_gaps => "Every order can be filled."
    :up_to(largest, count) =>
      "The largest unfillable order is {largest}. In all, {quantities(count)} can't be filled."
    :endless(divisor) => "Unfillable orders never end: every size is a multiple of {divisor}."
  }
}

fn quantities(count: Int) -> Text {
  if count == 1 { "1 quantity" } else { "{count} quantities" }
}

fn comma_list<T: Shown>(items: [T]) -> Text { items.map(item => "{item}").join(", ") }
