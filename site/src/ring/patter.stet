// What the grocer says.
import ../rules/bill { Bill }
import ../rules/cast { Frame, flash }
import ../rules/money

// A cry is a quiet line and then a loud one.
pub fn grocers_cry(bill: Bill, frame: Frame) -> (Text, Text) {
  scene = frame.scene
  match scene.move {
    :overture => ("Good evening, and", "watch closely!")
    :call | :enter | :mount | :climb => {
      line = bill.lines[scene.called() - 1]
      ("For the {line.item.name()},", "{money.in_words(line.price)}!")
    }
    :pose => ("Which makes", "{money.in_words(scene.after.worth())}!")
    :rule_off => ("Your order makes", "{money.in_words(scene.after.worth())}!")
    :tumble if frame.progress < flash => ("Twelve pence,", "and…")
    :tumble => ("Twelve pence,", "one shilling!")
    :tremble => ("Steady, lads.", "Will that be all, madam?")
    :remember => ("Certainly, madam.", "Oh, crumbs.")
    :ladder => ("One penny.", "Don't look down!")
    :grand_tumble if frame.progress < flash => ("Twenty shillings,", "and…")
    :grand_tumble => ("Twenty shillings,", "one pound!")
    :ovation => ("One pound exactly.", "Shall I wrap her up?")
  }
}

// SVG doesn't wrap text, so this breaks it into rows that fit a balloon.
pub fn wrap(text: Str) -> List<Text> {
  var rows = List<Text>()
  for word in text.split(' ') {
    if rows.last() is some(row) and row.size + word.size < 13 {
      rows[rows.size - 1] += " {word}"
    } else {
      rows.push(word)
    }
  }

  rows
}

// SVG doesn't fit text to a box either. This is about how many ems it takes in Times italic, and
// errs on the wide side.
pub fn italic_width(text: Str) -> F64 {
  text.chars.list().map(letter => letter_width(letter)).sum()
}

table letter_width(letter: Char) -> F64 {
  'm' or 'w' or '&' => 0.78
  'f' or 'i' or 'j' or 'l' or 't' or ' ' or ',' or '\'' => 0.28
  else              => 0.51
}

expect wrap("half a crown!") == ["half a crown!"]
expect wrap("seventeen and elevenpence!") == ["seventeen and", "elevenpence!"]
