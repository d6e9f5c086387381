import ../lettering/wood_blocks { block }
import ../rules/show { scenes_of }

test "every line has its headline, which can be set in wood type" (seed: Int) {
  bill = Bill(seed)
  all = headlines(bill, scenes_of(bill))
  expect all.filter_map(headline => headline.purchase) == bill.lines
  for headline in all {
    for letter in headline.big_words.join(" ").upper_ascii().chars { expect block(letter).0 > 0.0 }
  }
}
