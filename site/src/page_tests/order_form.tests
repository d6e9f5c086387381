// Writing an order, starting it and cancelling. removing_lines.tests and meat.tests have the rest.
import test_tabs { css, wait }
import ./helpers {
  at_encore, at_title, expect_empty_ring, finished_bill, goose, open_on_touch_screen, open_order,
  open_show, scroll, shown_total, typed, write,
}

with test_tabs

test "the form keeps a total, and a good order starts at the empty ring" {
  set_time_limit(2m)
  (pixels, button) = each((0.0, at_title), (99_999.0, at_encore))
  tab = open_show()
  scroll(tab, pixels)
  expect tab.texts(button) == ["Write your own bill"]
  tab.click(button)
  expect shown_total(tab) == "Total 0d, with 19s 11d left."
  write(tab, [("Goose", "12", "6"), ("plum pudding", "3", "9"), ("1 lb tea", "2", "8")])
  expect shown_total(tab) == "Total 18s 11d, with 1s left."
  tab.click("Start the show")
  expect_empty_ring(tab)
  expect tab.address() == "/?order=goose.12.6_plum%20pudding.3.9_1%20lb%20tea.2.8"
}

test "awkward names get through the form and the address" {
  tab = open_show()
  tab.click(at_title)
  write(tab, [("  Mum’s   hat ", "9", "11"), ("", "", ""), ("boots & laces", "9", "9")])
  tab.click("Start the show")
  tab.reload()
  expect finished_bill(tab) == [
    "mum's hat | 9 | 11",
    "boots & laces | 9 | 9",
    "1 bag sweets | - | 3",
    "1 box matches | - | 1",
  ]
}

test "a bad line is explained where it is, and is left as it was typed" {
  set_time_limit(2m)
  tab = open_show()
  tab.click(at_title)
  bad_pence = "pence must be a whole number from 0 to 11."
  mistakes: List<((Text, Text, Text), Text, Text)> = [
    (("hat", "", "12"), "pence", bad_pence),
    (("hat", "", "4.5"), "pence", bad_pence),
    (("hat", "", "-1"), "pence", bad_pence),
    (("hat", "", "4½"), "pence", bad_pence),
    (("hat", "20", ""), "shillings", "shillings must be a whole number from 0 to 19."),
    (("hat", "", ""), "shillings", "the price must be at least 1d."),
    (("", "1", ""), "name", "the goods need a name."),
    (
      ("café", "1", ""),
      "name",
      "a name may have only the letters a to z, digits, spaces, hyphens, ampersands and apostrophes.",
    ),
    (("w".repeat(19), "1", ""), "name", "a name may have 18 characters at most."),
  ]
  for (line, box, explanation) in mistakes {
    write(tab, [("tea", "1", ""), line])
    tab.click("Start the show")
    expect tab.texts(css(".fault")) == ["Line 2: {explanation}"]
    expect tab.is_focused("Line 2 {box}")
      and tab.attribute("Line 2 {box}", "aria-invalid") == "true"
    expect typed(tab)[1] == line and tab.address() == "/?seed=1"
  }
}

test "a blank order doesn't start, nor one that's a penny over until it's mended" {
  tab = open_show()
  tab.click(at_title)
  expect tab.count(css(".fault")) == 0
  tab.click("Start the show")
  expect tab.texts(css(".fault")) == ["The order is blank. Write at least one line."]

  write(tab, [("hat", "15", ""), ("boots", "5", "")])
  tab.click("Start the show")
  expect shown_total(tab) == "Total £1, which is 1d over." and tab.address() == "/?seed=1"
  expect tab.texts(css(".fault")) == ["The total may be 19s 11d at most. Take off 1d."]

  write(tab, [("hat", "15", ""), ("boots", "4", "12")])
  expect shown_total(tab)
    == "Total 15s, with 4s 11d left. That leaves out 1 price that can't be read."
  tab.type("Line 2 pence", "11")
  expect shown_total(tab) == "Total 19s 11d, with nothing left." and tab.count(css(".fault")) == 0
  tab.click("Start the show")
  expect tab.address() == "/?order=hat.15.0_boots.4.11"
}

test "every fault is explained in its turn, and the focus goes to the first" {
  tab = open_show()
  tab.click(at_title)
  write(tab, [("hat", "19", "11"), ("boots", "2", "7"), ("pins", "x", ""), ("", "", "12")])
  expect shown_total(tab)
    == "Total £1 2s 6d, which is 2s 7d over. That leaves out 2 prices that can't be read."
  tab.click("Start the show")
  expect tab.texts(css(".fault")) == [
    "Line 3: shillings must be a whole number from 0 to 19.",
    "Line 4: the goods need a name.",
    "Line 4: pence must be a whole number from 0 to 11.",
    "The total may be 19s 11d at most. Take off 2s 7d.",
  ]
  expect tab.is_focused("Line 3 shillings") and tab.address() == "/?seed=1"
}

test "an order can be written with the keyboard alone" {
  tab = open_show()
  tab.press_in(at_title, "enter")
  expect tab.is_focused("Line 1 name")
  for key in ["h", "a", "m", "tab", "2", "tab", "6"] { tab.press(key) }
  tab.press_in("Add a line", "enter")
  expect tab.is_focused("Line 4 name")
  for key in ["x", "tab", "1", "enter"] { tab.press(key) }
  expect_empty_ring(tab)
  expect tab.address() == "/?order=ham.2.6_x.1.0"
}

test "an order can be written on a small touch screen" {
  tab = open_on_touch_screen("/?seed=1", 280, 480)
  tab.tap(at_title)
  tab.tap("Add a line")
  write(tab, [("hat", "1", ""), ("bicycle", "19", "11")])
  tab.tap("Remove line 1")
  tab.tap("Start the show")
  expect_empty_ring(tab)
  expect tab.address() == "/?order=bicycle.19.11"
}

test "cancelling leaves the bill and the place as they were, and forgets what was typed" {
  set_time_limit(2m)
  tab = open_order(goose)
  (address, lines) = (tab.address(), finished_bill(tab))
  top = tab.bounding_box(css("#show")).y
  for by_key in [true, false] {
    tab.click(at_encore)
    expect typed(tab) == [("goose", "12", "6"), ("plum pudding", "3", "9"), ("1 lb tea", "2", "8")]
    tab.type("Line 1 shillings", "13")
    if by_key { tab.press("escape") } else { tab.click("Cancel") }
    wait(1s)
    expect tab.count(css("dialog")) == 0 and tab.is_focused(at_encore)
    expect tab.bounding_box(css("#show")).y == top
    expect tab.address() == address and finished_bill(tab) == lines
  }
}
