// A line's cross, pressed once or twice. test/double-press.mjs tries many more presses.
import test_tabs { BrowserTab, css, wait }
import ./helpers { at_title, open_on_touch_screen, open_show, shown_total, typed, write }

with test_tabs

test "there's no eleventh line, and any line but the only one can be removed" {
  set_time_limit(2m)
  tab = open_show()
  tab.click(at_title)
  lines = List.filled_by(10, at => ("ware {at}", Text(""), "{at + 1}"))
  write(tab, lines)
  expect not tab.is_visible("Add a line")
  tab.click("Remove line 4")
  expect typed(tab) == lines[..3] + lines[4..] and tab.is_focused("Remove line 4")
  expect shown_total(tab) == "Total 4s 3d, with 15s 8d left."
  for _ in 0..8 {
    wait(1s)
    tab.click("Remove line 1")
  }

  expect typed(tab) == lines[9..] and tab.is_disabled("Remove line 1")
}

const ten_lines: List<(Text, Text, Text)> = [
  ("tea", "2", "8"), ("jam", "", "9"), ("hat", "", "3"), ("pins", "", "3"), ("wool", "", "3"),
  ("ink", "", "3"), ("soda", "", "3"), ("twine", "", "3"), ("nails", "", "3"), ("chalk", "", "3"),
]

// Writes these lines in a window of this size, and scrolls the form back to its top.
fn form_with(lines: [(Text, Text, Text)], width: Int, height: Int) -> BrowserTab {
  tab = open_show()
  tab.resize(width, height)
  expect tab.bounding_box(css("#pinned")).height == F64(height)
  tab.click(at_title)
  write(tab, lines)
  tab.scroll_by(css("#sheet"), 0.0, -9999.0)
  wait(1s)
  tab
}

test "a double click on the tea's cross removes only the tea" {
  set_time_limit(2m)
  (count, width, height, total) = each(
    (10, 1280, 800, "Total 2s 9d, with 17s 2d left."),
    (10, 1920, 1080, "Total 2s 9d, with 17s 2d left."),
    (10, 390, 800, "Total 2s 9d, with 17s 2d left."),
    (6, 390, 800, "Total 1s 9d, with 18s 2d left."),
    (7, 1366, 650, "Total 2s, with 17s 11d left."),
  )
  tab = form_with(ten_lines[..count], width, height)
  tab.double_click("Remove line 1")
  expect typed(tab) == ten_lines[1..count] and shown_total(tab) == total
}

test "a double tap removes only the goose, and a tap a second later removes the pudding" {
  tab = open_on_touch_screen("/?order=goose.12.6_pudding.3.9_tea.2.8", 844, 390)
  tab.tap(at_title)
  tab.tap("Remove line 1")
  wait(150ms)
  tab.tap("Remove line 1")
  expect typed(tab) == [("pudding", "3", "9"), ("tea", "2", "8")]
  expect shown_total(tab) == "Total 6s 5d, with 13s 6d left."
  wait(1s)
  tab.tap("Remove line 1")
  expect typed(tab) == [("tea", "2", "8")] and shown_total(tab) == "Total 2s 8d, with 17s 3d left."
}

test "the jam comes up to where the tea was, and the focus is in view beside it" {
  set_time_limit(2m)
  tab = form_with(ten_lines, 390, 800)
  tea = tab.bounding_box("Line 1 name")
  if each(true, false) {
    tab.click("Remove line 1")
  } else {
    tab.press_in("Remove line 1", "enter")
  }

  wait(1s)
  expect tab.value("Line 1 name") == "jam" and tab.bounding_box("Line 1 name") == tea
  expect tab.is_focused("Remove line 1")
}
