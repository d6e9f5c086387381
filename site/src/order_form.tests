import test_tabs { BrowserTab, css, open_tab, role, wait }
import ./helpers {
  finished_bill, goose, head_count, meat_in, open_on_touch_screen, open_order, open_show, scroll,
}

with test_tabs

const at_title = css(".masthead button:last-child")
const at_encore = css(".encore button:last-child")
const no_meat = "No meat or fish"
const apples = "apples.1.6_lentils.0.9"

fn write(tab: BrowserTab, lines: [(Text, Text, Text)]) {
  for at, line in lines {
    if tab.count(css("dialog li")) == at { tab.click("Add a line") }
    tab.type("Line {at + 1} name", line.0)
    tab.type("Line {at + 1} shillings", line.1)
    tab.type("Line {at + 1} pence", line.2)
  }
}

fn typed(tab: BrowserTab) -> List<(Text, Text, Text)> {
  List.filled_by(
    tab.count(css("dialog li")),
    at => (
      tab.value("Line {at + 1} name"),
      tab.value("Line {at + 1} shillings"),
      tab.value("Line {at + 1} pence"),
    ),
  )
}

fn shown_total(tab: BrowserTab) -> Text { tab.texts(css(".tally")).join("") }

fn expect_empty_ring(tab: BrowserTab) {
  wait(1s)
  expect tab.count(css("dialog")) == 0 and head_count(tab) == (0, 0, 0)
  expect tab.bounding_box(css("#show")).y.abs() < 1.0 and tab.is_focused(css("#show"))
}

test "the form keeps a total, and a good order starts at the empty ring" {
  set_time_limit(2m)
  (pixels, button) = each((0.0, at_title), (99_999.0, at_encore))
  tab = open_show()
  scroll(tab, pixels)
  expect tab.texts(button) == ["Write your own bill"]
  tab.click(button)
  expect shown_total(tab) == "Total 0d, with 19s 11d left."
  write(tab, [("Goose", "12", "6"), ("plum pudding", "3", "9"), ("1 lb tea", "2", "8")])
  expect shown_total(tab) == "Total 18s 11d, with 1s left."
  tab.click("Start the show")
  expect_empty_ring(tab)
  expect tab.address() == "/?order=goose.12.6_plum%20pudding.3.9_1%20lb%20tea.2.8"
}

test "awkward names get through the form and the address" {
  tab = open_show()
  tab.click(at_title)
  write(tab, [("  Mum’s   hat ", "9", "11"), ("", "", ""), ("boots & laces", "9", "9")])
  tab.click("Start the show")
  tab.reload()
  expect finished_bill(tab) == [
    "mum's hat | 9 | 11",
    "boots & laces | 9 | 9",
    "1 bag sweets | - | 3",
    "1 box matches | - | 1",
  ]
}

test "a bad line is explained where it is, and is left as it was typed" {
  set_time_limit(2m)
  tab = open_show()
  tab.click(at_title)
  bad_pence = "pence must be a whole number from 0 to 11."
  mistakes: List<((Text, Text, Text), Text, Text)> = [
    (("hat", "", "12"), "pence", bad_pence),
    (("hat", "", "4.5"), "pence", bad_pence),
    (("hat", "", "-1"), "pence", bad_pence),
    (("hat", "", "4½"), "pence", bad_pence),
    (("hat", "20", ""), "shillings", "shillings must be a whole number from 0 to 19."),
    (("hat", "", ""), "shillings", "the price must be at least 1d."),
    (("", "1", ""), "name", "the goods need a name."),
    (
      ("café", "1", ""),
      "name",
      "a name may have only the letters a to z, digits, spaces, hyphens, ampersands and apostrophes.",
    ),
    (("w".repeat(19), "1", ""), "name", "a name may have 18 characters at most."),
  ]
  for (line, box, explanation) in mistakes {
    write(tab, [("tea", "1", ""), line])
    tab.click("Start the show")
    expect tab.texts(css(".fault")) == ["Line 2: {explanation}"]
    expect tab.is_focused("Line 2 {box}")
      and tab.attribute("Line 2 {box}", "aria-invalid") == "true"
    expect typed(tab)[1] == line and tab.address() == "/?seed=1"
  }
}

test "a blank order doesn't start, nor one that's a penny over until it's mended" {
  tab = open_show()
  tab.click(at_title)
  expect tab.count(css(".fault")) == 0
  tab.click("Start the show")
  expect tab.texts(css(".fault")) == ["The order is blank. Write at least one line."]

  write(tab, [("hat", "15", ""), ("boots", "5", "")])
  tab.click("Start the show")
  expect shown_total(tab) == "Total £1, which is 1d over." and tab.address() == "/?seed=1"
  expect tab.texts(css(".fault")) == ["The total may be 19s 11d at most. Take off 1d."]

  write(tab, [("hat", "15", ""), ("boots", "4", "12")])
  expect shown_total(tab)
    == "Total 15s, with 4s 11d left. That leaves out 1 price that can't be read."
  tab.type("Line 2 pence", "11")
  expect shown_total(tab) == "Total 19s 11d, with nothing left." and tab.count(css(".fault")) == 0
  tab.click("Start the show")
  expect tab.address() == "/?order=hat.15.0_boots.4.11"
}

test "there's no eleventh line, and any line but the only one can be removed" {
  set_time_limit(2m)
  tab = open_show()
  tab.click(at_title)
  lines = List.filled_by(10, at => ("ware {at}", Text(""), "{at + 1}"))
  write(tab, lines)
  expect not tab.is_visible("Add a line")
  tab.click("Remove line 4")
  expect typed(tab) == lines[..3] + lines[4..] and tab.is_focused("Remove line 4")
  expect shown_total(tab) == "Total 4s 3d, with 15s 8d left."
  for _ in 0..8 {
    wait(1s)
    tab.click("Remove line 1")
  }

  expect typed(tab) == lines[9..] and tab.is_disabled("Remove line 1")
}

const ten_lines: List<(Text, Text, Text)> = [
  ("tea", "2", "8"), ("jam", "", "9"), ("hat", "", "3"), ("pins", "", "3"), ("wool", "", "3"),
  ("ink", "", "3"), ("soda", "", "3"), ("twine", "", "3"), ("nails", "", "3"), ("chalk", "", "3"),
]

// Writes these lines in a window of this size, and scrolls the form back to its top.
fn form_with(lines: [(Text, Text, Text)], width: Int, height: Int) -> BrowserTab {
  tab = open_show()
  tab.resize(width, height)
  expect tab.bounding_box(css("#pinned")).height == F64(height)
  tab.click(at_title)
  write(tab, lines)
  tab.scroll_by(css(".sheet-of-lines"), 0.0, -9999.0)
  wait(1s)
  tab
}

test "a double click on the tea's cross removes only the tea" {
  set_time_limit(2m)
  (count, width, height, total) = each(
    (10, 1280, 800, "Total 2s 9d, with 17s 2d left."),
    (10, 1920, 1080, "Total 2s 9d, with 17s 2d left."),
    (10, 390, 800, "Total 2s 9d, with 17s 2d left."),
    (6, 390, 800, "Total 1s 9d, with 18s 2d left."),
    (7, 1366, 650, "Total 2s, with 17s 11d left."),
  )
  tab = form_with(ten_lines[..count], width, height)
  tab.double_click("Remove line 1")
  expect typed(tab) == ten_lines[1..count] and shown_total(tab) == total
}

test "a double tap removes only the goose, and a tap a second later removes the pudding" {
  tab = open_on_touch_screen("/?order=goose.12.6_pudding.3.9_tea.2.8", 844, 390)
  tab.tap(at_title)
  tab.tap("Remove line 1")
  wait(150ms)
  tab.tap("Remove line 1")
  expect typed(tab) == [("pudding", "3", "9"), ("tea", "2", "8")]
  expect shown_total(tab) == "Total 6s 5d, with 13s 6d left."
  wait(1s)
  tab.tap("Remove line 1")
  expect typed(tab) == [("tea", "2", "8")] and shown_total(tab) == "Total 2s 8d, with 17s 3d left."
}

test "the jam comes up to where the tea was, and the focus is in view beside it" {
  set_time_limit(2m)
  tab = form_with(ten_lines, 390, 800)
  tea = tab.bounding_box("Line 1 name")
  if each(true, false) {
    tab.click("Remove line 1")
  } else {
    tab.press_in("Remove line 1", "enter")
  }

  wait(1s)
  expect tab.value("Line 1 name") == "jam" and tab.bounding_box("Line 1 name") == tea
  expect tab.is_focused("Remove line 1")
}

test "an order can be written with the keyboard alone" {
  tab = open_show()
  tab.press_in(at_title, "enter")
  expect tab.is_focused("Line 1 name")
  for key in ["h", "a", "m", "tab", "2", "tab", "6"] { tab.press(key) }
  tab.press_in("Add a line", "enter")
  expect tab.is_focused("Line 4 name")
  for key in ["x", "tab", "1", "enter"] { tab.press(key) }
  expect_empty_ring(tab)
  expect tab.address() == "/?order=ham.2.6_x.1.0"
}

test "an order can be written on a small touch screen" {
  tab = open_on_touch_screen("/?seed=1", 280, 480)
  tab.tap(at_title)
  tab.tap("Add a line")
  write(tab, [("hat", "1", ""), ("bicycle", "19", "11")])
  tab.tap("Remove line 1")
  tab.tap("Start the show")
  expect_empty_ring(tab)
  expect tab.address() == "/?order=bicycle.19.11"
}

test "the form stops Play" {
  tab = open_show()
  tab.click("Play")
  wait(1s)

  // A real click would scroll to the button, which would stop Play by itself.
  tab.fire_event(at_title, "click")
  top = tab.bounding_box(css("#show")).y
  wait(3s)
  tab.click("Cancel")
  wait(3s)
  expect tab.is_visible("Play") and tab.bounding_box(css("#show")).y == top
}

test "cancelling leaves the bill and the place as they were, and forgets what was typed" {
  set_time_limit(2m)
  tab = open_order(goose)
  (address, lines) = (tab.address(), finished_bill(tab))
  top = tab.bounding_box(css("#show")).y
  for by_key in [true, false] {
    tab.click(at_encore)
    expect typed(tab) == [("goose", "12", "6"), ("plum pudding", "3", "9"), ("1 lb tea", "2", "8")]
    tab.type("Line 1 shillings", "13")
    if by_key { tab.press("escape") } else { tab.click("Cancel") }
    wait(1s)
    expect tab.count(css("dialog")) == 0 and tab.is_focused(at_encore)
    expect tab.bounding_box(css("#show")).y == top
    expect tab.address() == address and finished_bill(tab) == lines
  }
}

test "a bill can be changed, replayed, left for another and gone back to" {
  set_time_limit(2m)
  tab = open_order(goose)
  expect tab.texts(at_title) + tab.texts(at_encore) == ["Change my bill", "Change my bill"]
  tab.click(at_encore)
  tab.type("Line 1 shillings", "13")
  tab.click("Start the show")
  expect_empty_ring(tab)
  changed: List<Text> = [
    "goose | 13 | 6",
    "plum pudding | 3 | 9",
    "1 lb tea | 2 | 8",
    "1 box matches | - | 1",
  ]
  expect finished_bill(tab) == changed

  tab.click("The same again")
  expect_empty_ring(tab)
  expect finished_bill(tab) == changed

  // Starting it unchanged replays it too.
  tab.click(at_encore)
  tab.click("Start the show")
  expect_empty_ring(tab)

  tab.click("Another bill")
  expect tab.address().starts_with("/?seed=") and tab.texts(at_title) == ["Write your own bill"]
  expect finished_bill(tab)[0].starts_with("1 lb tea")
  tab.back()
  expect finished_bill(tab) == changed
}

test "Play doesn't cover the form's button at the title" {
  tab = open_show()
  for (width, height) in [(280, 480), (480, 320), (667, 375), (700, 560), (901, 500)] {
    tab.resize(width, height)
    expect not tab.bounding_box(at_title).overlaps(tab.bounding_box("Play"))
  }
}

test "the form's button is on the title's first screen" {
  tab = open_show()
  for (width, height) in [(280, 480), (390, 560), (512, 510), (667, 375), (1280, 800)] {
    tab.resize(width, height)
    expect tab.bounding_box(css(".masthead")).height == F64(height)
    expect not tab.overflows_horizontally(css(".masthead .row"))
  }
}

test "the box starts unticked, and only a ticked one goes in the address" {
  set_time_limit(2m)
  is_ticked = each(false, true)
  tab = open_show()
  tab.click(at_title)
  expect not tab.is_checked(no_meat)
  write(tab, [("apples", "1", "6"), ("lentils", "", "9")])
  if is_ticked { tab.click(no_meat) }
  tab.click("Start the show")
  expect_empty_ring(tab)
  expect tab.address() == if is_ticked { "/?order={apples}&meat=no" } else { "/?order={apples}" }
  expect meat_in(finished_bill(tab)).is_empty() == is_ticked
}

test "the box is unticked without a good order, whatever the address says" {
  tab = open_tab(
    each("/?seed=1&meat=no", "/?order=hat.20.0&meat=no", "/?order=hat.0.6&meat=perhaps")
  )
  tab.click(at_title)
  expect not tab.is_checked(no_meat)
}

test "cancelling keeps the tick, starting changes it, and Back restores it" {
  set_time_limit(2m)
  tab = open_order(apples, is_meatless: true)
  (address, lines) = (tab.address(), finished_bill(tab))
  for by_key in [true, false] {
    tab.click(at_encore)
    expect tab.is_checked(no_meat)
    tab.click(no_meat)
    if by_key { tab.press("escape") } else { tab.click("Cancel") }
    expect tab.address() == address and finished_bill(tab) == lines
  }

  tab.click(at_encore)
  expect tab.is_checked(no_meat)
  tab.click(no_meat)
  tab.click("Start the show")
  expect tab.address() == "/?order={apples}"
  expect finished_bill(tab)[2..4] == ["1 lb coffee | 2 | 8", "1 lb ham | 2 | 9"]
  tab.back()
  expect tab.address() == address and finished_bill(tab) == lines and meat_in(lines) == []
}

test "the same again keeps the tick, and another bill drops it" {
  set_time_limit(2m)
  tab = open_order(apples, is_meatless: true)
  (address, lines) = (tab.address(), finished_bill(tab))
  tab.click("The same again")
  expect_empty_ring(tab)
  expect tab.address() == address and finished_bill(tab) == lines

  tab.click("Another bill")
  expect tab.address().starts_with("/?seed=") and not tab.address().contains("meat")
  expect tab.texts(at_title) == ["Write your own bill"]
  tab.click(at_title)
  expect not tab.is_checked(no_meat)
  tab.click("Cancel")
  tab.back()
  expect tab.address() == address and finished_bill(tab) == lines
}

test "an order that can't be made up without meat is explained, and starts once it's mended" {
  set_time_limit(2m)
  keeps_tick = each(true, false)
  rest = "tea.0.1_coffee.0.1_biscuits.0.1_cheese.0.1_peaches.0.1_eggs.0.1_cocoa.0.1"
  tab = open_order("butter.0.1_{rest}")
  tab.click(at_title)
  tab.click(no_meat)
  expect tab.count(css(".fault")) == 0
  tab.click("Start the show")
  expect tab.texts(css(".fault")) == [
    "Mrs Pym can't make this up without meat or fish. Add 1s 3d to the prices, or untick the box.",
  ]
  expect tab.is_focused(no_meat) and tab.is_checked(no_meat)
  expect tab.address() == "/?order=butter.0.1_{rest}"

  if keeps_tick { write(tab, [("butter", "1", "4")]) } else { tab.click(no_meat) }
  expect tab.count(css(".fault")) == 0
  tab.click("Start the show")
  expect_empty_ring(tab)
  expect tab.address()
    == if keeps_tick { "/?order=butter.1.4_{rest}&meat=no" } else { "/?order=butter.0.1_{rest}" }
  expect meat_in(finished_bill(tab)).is_empty() == keeps_tick
}

test "an old receipt of the dearer wares is refused its tick, and told how much to add" {
  set_time_limit(2m)
  tab = open_show()
  tab.click(at_title)
  write(tab, [
    ("tea", "", "6"), ("butter", "", "7"), ("cheese", "", "4"), ("eggs", "", "6"),
    ("coffee", "", "5"), ("cocoa", "", "4"), ("biscuits", "", "3"), ("peaches", "", "6"),
    ("honey", "", "6"), ("oatmeal", "", "3"),
  ])
  tab.click(no_meat)
  tab.click("Start the show")
  expect tab.texts(css(".fault")) == [
    "Mrs Pym can't make this up without meat or fish. Add 1s 3d to the prices, or untick the box.",
  ]
  expect tab.address() == "/?seed=1"
}

// That the whole label can be brought into view is measured by test/order-form.mjs.
test "in the smallest windows, the box is reached by Tab, and ticked by Space or a tap on its label" {
  (width, height) = each((280, 480), (480, 320))
  tab = open_on_touch_screen("/?seed=1", width, height)
  tab.tap(at_title)

  // Each of the three lines has four stops, and then comes Add a line.
  for _ in 0..13 { tab.press("tab") }
  wait(1s)
  expect tab.is_focused(no_meat)
  (box, sheet) = (tab.bounding_box(css("#no-meat")), tab.bounding_box(css(".sheet-of-lines")))
  expect sheet.y <= box.y and box.y + box.height <= sheet.y + sheet.height
  tab.press("space")
  expect tab.is_checked(no_meat)
  tab.press("space")
  expect not tab.is_checked(no_meat)

  // The label's middle is on its words, and clear of the box.
  label = tab.bounding_box(css(".no-meat"))
  expect box.x + box.width < label.x + label.width / 2.0
  tab.tap(css(".no-meat"))
  expect tab.is_checked(no_meat)
}
