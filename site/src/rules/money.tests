expect in_words(1) == "one penny"
expect in_words(2) == "tuppence"
expect in_words(11) == "elevenpence"
expect in_words(12) == "one shilling"
expect in_words(13) == "one and a penny"
expect in_words(24) == "two shillings"
expect in_words(28) == "two and fourpence"
expect in_words(30) == "half a crown"
expect in_words(239) == "nineteen and elevenpence"

expect [0, 1, 12, 227, 240, 241, 2390].map(amount => in_figures(amount))
  == ["0d", "1d", "1s", "18s 11d", "£1", "£1 1d", "£9 19s 2d"]

// Returns what a customer would take these words to mean, in pence.
fn as_heard(words: Str) -> Int {
  match words.split(' ').list() {
    ["half", "a", "crown"] => 30
    ["one" | "a", "penny"] => 1
    ["tuppence"] => 2
    [pence] => number(pence.strip_suffix("pence") else panic("those aren't pence"))
    [shillings, "shilling" | "shillings"] => 12 * number(shillings)
    [shillings, "and", ..] => 12 * number(shillings) + as_heard(words[shillings.size + 5..])
    else => panic("that's not a price")
  }
}

fn number(word: Str) -> Int {
  counting = "one two three four five six seven eight nine ten eleven twelve thirteen fourteen fifteen sixteen seventeen eighteen nineteen"
  1 + (counting.split(' ').list().find(word) else panic("that's not a number"))
}

test "every price is heard as what it is" {
  for price in 1..240 { expect as_heard(in_words(price)) == price }
}
