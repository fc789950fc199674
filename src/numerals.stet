// What a typed number means, for the claims about reading sizes and orders.

// Plain digits, perhaps with spaces around them.
pub spec fn is_number(text: [u8]) -> Bool {
  text.trim().size > 0 and every byte in text.trim() { '0' <= byte <= '9' }
}

pub spec fn are_numbers(texts: [[u8]]) -> Bool {
  every text in texts { is_number(text) }
}

pub spec fn number_in(text: [u8]) -> Int { value_of_digits(text.trim(), 10) }
