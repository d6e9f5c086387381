// Play, and what stops it.
import test_tabs { css, wait }
import ./helpers { at_title, head_count, open_show, scroll, scroll_to }

with test_tabs

test "Play runs the show until it's paused" {
  tab = open_show()
  tab.click("Play")
  wait(4s)
  tab.click("Pause")
  wait(5s)
  expect head_count(tab) == (0, 2, 10)
}

test "scrolling by hand takes over from Play" {
  tab = open_show()
  tab.click("Play")
  wait(1s)
  expect tab.is_visible("Pause")
  if each(true, false) { scroll(tab, -50.0) } else { tab.press("up") }
  wait(4s)
  expect tab.is_visible("Play") and head_count(tab) == (0, 0, 0)
}

test "the keys that scroll stop Play, and so does Escape, but a letter doesn't" {
  set_time_limit(2m)
  key = each("down", "pagedown", "pageup", "home", "end", "escape")
  tab = open_show()
  tab.click("Play")
  wait(500ms)
  tab.press("a")
  wait(500ms)
  expect tab.is_visible("Pause")
  tab.press(key)
  expect tab.is_visible("Play")
  wait(1s)
  expect tab.is_visible("Play")
}

test "the form stops Play" {
  tab = open_show()
  tab.click("Play")
  wait(1s)

  // A real click would scroll to the button, which would stop Play by itself.
  tab.fire_event(at_title, "click")
  top = tab.bounding_box(css("#show")).y
  wait(3s)
  tab.click("Cancel")
  wait(3s)
  expect tab.is_visible("Play") and tab.bounding_box(css("#show")).y == top
}

test "Play stops at the ovation, and starts over from there" {
  tab = open_show()
  scroll_to(tab, :ovation, 16)
  tab.click("Play")
  wait(3s)
  expect head_count(tab) == (1, 0, 0) and tab.bounding_box(css("#pinned")).y == 0.0
  tab.click("Play")
  wait(2s)
  expect head_count(tab) == (0, 0, 0)
}

test "Play goes on to the elephant if the window grows on the way" {
  tab = open_show()
  tab.resize(1280, 800)
  scroll_to(tab, :grand_tumble, 16, progress: 0.1)
  tab.click("Play")
  wait(1s)
  tab.resize(1280, 1000)
  wait(9s)
  expect tab.is_visible("Play") and head_count(tab) == (1, 0, 0)
}

test "Play goes on if just the window's width changes" {
  tab = open_show()
  tab.resize(470, 480)
  tab.click("Play")
  wait(1s)
  tab.resize(900, 480)
  wait(3s)
  expect tab.is_visible("Pause") and head_count(tab) == (0, 2, 10)
}
