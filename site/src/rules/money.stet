// Old British money. Every amount in this program is a whole number of pence.

pub const pence_per_shilling = 12
pub const shillings_per_pound = 20
pub const pence_per_pound = pence_per_shilling * shillings_per_pound

// This is 19s 11d, which every bill reaches before its matches, and which no order may pass.
pub const penny_short = pence_per_pound - 1

// Nothing in the shop is free, and nothing costs as much as a pound.
pub type Price = Int where 1 <= it < pence_per_pound

const number_words: List<Text> = [
  "no", "one", "two", "three", "four", "five", "six", "seven", "eight", "nine", "ten", "eleven",
  "twelve", "thirteen", "fourteen", "fifteen", "sixteen", "seventeen", "eighteen", "nineteen",
]

// Returns the price as a grocer would call it out.
pub fn in_words(price: Price) -> Text {
  match (price / pence_per_shilling, price % pence_per_shilling) {
    (0, 1) => "one penny"
    (0, pence) => pence_in_words(pence)
    (1, 0) => "one shilling"
    (2, 6) => "half a crown"
    (shillings, 0) => "{number_words[shillings]} shillings"
    (shillings, pence) => "{number_words[shillings]} and {pence_in_words(pence)}"
  }
}

// Returns an amount as it's written in a sentence, such as £1 2s 6d.
pub fn in_figures(amount: Int) -> Text {
  pounds = amount / pence_per_pound
  shillings = amount % pence_per_pound / pence_per_shilling
  pence = amount % pence_per_shilling

  var parts = List<Text>()
  if pounds > 0 { parts.push("£{pounds}") }
  if shillings > 0 { parts.push("{shillings}s") }
  if pence > 0 or amount == 0 { parts.push("{pence}d") }
  parts.join(" ")
}

fn pence_in_words(pence: Int) -> Text {
  match pence {
    1 => "a penny"
    2 => "tuppence"
    else => "{number_words[pence]}pence"
  }
}
