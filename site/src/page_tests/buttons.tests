// The title's and the encore's buttons, and Back.
import test_tabs { css, wait }
import ./helpers {
  at_encore, at_title, cry, expect_empty_ring, finished_bill, goose, head_count, open_order,
  open_show, scroll,
}

with test_tabs

test "Scroll to begin goes to the empty ring, and doesn't start Play" {
  tab = open_show()
  tab.click("Scroll to begin")
  expect_empty_ring(tab)
  expect cry(tab) == "Good evening, and watch closely!"
  expect tab.is_visible("Play") and tab.address() == "/?seed=1"
}

test "another bill starts from an empty ring, and Back returns to the old one" {
  tab = open_show()
  prices = tab.texts(css(".price"))
  scroll(tab, 99_999.0)
  expect tab.is_visible("16 purchases, one elephant")
  tab.click("Another bill")
  wait(1s)
  expect tab.address() != "/?seed=1" and tab.texts(css(".price")) != prices
  expect head_count(tab) == (0, 0, 0) and tab.bounding_box(css("#show")).y.abs() < 1.0
  tab.back()
  expect tab.address() == "/?seed=1" and tab.texts(css(".price")) == prices
}

test "the same bill can be watched again" {
  tab = open_show()
  scroll(tab, 99_999.0)
  tab.click("The same again")
  wait(1s)
  expect tab.address() == "/?seed=1" and head_count(tab) == (0, 0, 0)
  expect tab.bounding_box(css("#show")).y.abs() < 1.0
}

test "a bill can be changed, replayed, left for another and gone back to" {
  set_time_limit(2m)
  tab = open_order(goose)
  expect tab.texts(at_title) + tab.texts(at_encore) == ["Change my bill", "Change my bill"]
  tab.click(at_encore)
  tab.type("Line 1 shillings", "13")
  tab.click("Start the show")
  expect_empty_ring(tab)
  changed: List<Text> = [
    "goose | 13 | 6",
    "plum pudding | 3 | 9",
    "1 lb tea | 2 | 8",
    "1 box matches | - | 1",
  ]
  expect finished_bill(tab) == changed

  tab.click("The same again")
  expect_empty_ring(tab)
  expect finished_bill(tab) == changed

  // Starting it unchanged replays it too.
  tab.click(at_encore)
  tab.click("Start the show")
  expect_empty_ring(tab)

  tab.click("Another bill")
  expect tab.address().starts_with("/?seed=") and tab.texts(at_title) == ["Write your own bill"]
  expect finished_bill(tab)[0].starts_with("1 lb tea")
  tab.back()
  expect finished_bill(tab) == changed
}

test "pressing things at random breaks nothing" {
  set_time_limit(2m)
  tab = open_show(seed: -9_223_372_036_854_775_807)
  tab.run_random_steps(20)
  expect tab.count(css(".stage")) == 1
}
