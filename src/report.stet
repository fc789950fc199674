// Puts the answers into words.
import ./sizes { Sizes }

pub fn report(sizes: Sizes) -> Text { "Pack sizes: {comma_list(sizes.all)}\n" }

fn comma_list<T: Shown>(items: [T]) -> Text { items.map(item => "{item}").join(", ") }
