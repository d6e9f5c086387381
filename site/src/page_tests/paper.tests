// What's written on the bill as the show goes on.
import test_tabs { css }
import ./helpers { open_show, scoreboard, scroll_to, writing_in }

with test_tabs

test "the bill keeps pace with the ring, and is unwritten on the way back" {
  tab = open_show()
  scroll_to(tab, :pose, 3)
  expect writing_in(tab, ".entry:nth-child(1)") == ["1 lb tea", "2", "10"]
  expect writing_in(tab, ".entry:nth-child(2)") == ["1 lb bacon", "1", "8"]
  expect writing_in(tab, ".entry:nth-child(3)") == ["1 doz candles", "-", "9"]
  expect writing_in(tab, ".total") == ["so far", "-", "5", "3"]

  scroll_to(tab, :call, 1)
  expect tab.count(css(".bill .entry")) == 2
  expect writing_in(tab, ".entry:nth-child(2)") == ["1 lb bacon"]
  expect writing_in(tab, ".total") == ["so far", "-", "2", "10"]
}

test "the bill and the board don't carry until the ring does" {
  tab = open_show()
  scroll_to(tab, :tumble, 2, progress: 0.01)
  expect writing_in(tab, ".total") == ["so far", "-", "3", "18"] and scoreboard(tab) == "0 3 18"
  scroll_to(tab, :tumble, 2, progress: 0.99)
  expect writing_in(tab, ".total") == ["so far", "-", "4", "6"] and scoreboard(tab) == "0 4 6"
}

test "the total carries one column at a time, and then the bill is paid" {
  tab = open_show()
  scroll_to(tab, :ladder, 16)
  expect writing_in(tab, ".entry:nth-child(16)") == ["1 box matches", "-", "1"]
  expect writing_in(tab, ".total") == ["so far", "-", "19", "12"]
  scroll_to(tab, :grand_tumble, 16, progress: 0.2)
  expect writing_in(tab, ".total") == ["so far", "-", "20", "-"]
  expect not tab.is_visible(css(".stamp"))
  scroll_to(tab, :ovation, 16)
  expect writing_in(tab, ".total") == ["total", "1", "-", "-"]
  expect tab.is_visible(css(".stamp"))
}
