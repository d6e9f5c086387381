import ../lettering/wood_blocks { block }
import ../rules/order { most_lines }
import ../rules/samples { bill_of }
import ../rules/show { scenes_of }

test "every line has its headline, which can be set in wood type" (seed: Int) {
  bill = Bill(seed)
  all = headlines(bill, scenes_of(bill))
  expect all.filter_map(headline => headline.purchase) == bill.lines
  for headline in all {
    for letter in headline.big_words.join(" ").upper_ascii().chars { expect block(letter).0 > 0.0 }
  }
}

test "each ware's headline starts where the ware is called, and the last ends with the show" (
  seed: Int,
) {
  bill = Bill(seed)
  var calls = List<Int>(), show_length = 0
  for scene in scenes_of(bill) {
    if scene.move is :call | :remember { calls.push(show_length) }
    show_length += timeline.length(scene)
  }

  var starts = List<Int>(), poster_length = 0
  for headline in headlines(bill, scenes_of(bill)) {
    if headline.purchase is not none { starts.push(poster_length) }
    poster_length += headline.length
  }

  expect starts == calls and poster_length == show_length
}

test "a visitor's line has the boast of the ware that it ends with, or else a parcel's" {
  tea = ware_headline(Line { item: :ordered("1 lb tea"), price: 32 }, 2)
  expect tea.big_words == ["Tremendous", "1 lb tea"] and tea.boast == billing(:tea).1

  cakes = Line { item: :ordered("tea cakes"), price: 5 }
  boasts = Set.of(List.filled_by(most_lines, number => ware_headline(cakes, number).boast))
  expect boasts.size == most_lines and not Ware.all.any(ware => boasts.has(billing(ware).1))
}

test "a placard announces the total of every short order, in words that can be set" {
  for pence in 1..239 {
    bill = bill_of([("goose", pence)])
    [placard] = headlines(bill, scenes_of(bill)).filter(it => it.lead_in == "Your order comes to")
      else panic("there isn't just one placard")
    expect placard.big_words.join(" ") == money.in_words(pence)
    for letter in money.in_words(pence).upper_ascii().chars { expect block(letter).0 > 0.0 }
  }
}
