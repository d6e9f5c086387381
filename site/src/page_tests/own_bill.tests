// How a visitor's order is performed.
import test_tabs { css, role }
import ../rules/show { Move }
import ./helpers {
  cry, finished_bill, goose, head_count, open_order, scenes_in, scoreboard, scroll, scroll_to,
  sum_of_bill, writing_in,
}

with test_tabs

test "a visitor's goose, pudding and tea are performed, ruled off and made up" {
  set_time_limit(2m)
  tab = open_order(goose)
  scroll_to(tab, :mount, 1)
  expect cry(tab) == "For the goose, twelve and sixpence!" and head_count(tab) == (0, 12, 6)
  expect tab.attribute(css(".stage .goods"), "data-shape") == "parcel"
  expect writing_in(tab, ".entry:nth-child(1)") == ["goose", "12", "6"]
  expect 100.0 < tab.bounding_box(role(:heading, "Mysterious goose")).y < 400.0
  scroll_to(tab, :climb, 2)
  expect scoreboard(tab) == "0 15 15"
  scroll_to(tab, :pose, 2)
  expect scoreboard(tab) == "0 16 3"

  scroll_to(tab, :climb, 3)
  expect tab.attribute(css(".stage .goods"), "data-shape") == "caddy"
  expect tab.has_text(css(".headline", showing: "two and eightpence"), "Plunges nightly")
  expect tab.count(css(".bill hr")) == 0
  scroll_to(tab, :rule_off, 3)
  expect 100.0 < tab.bounding_box(role(:heading, "eighteen and elevenpence")).y < 400.0
  expect cry(tab) == "Your order makes eighteen and elevenpence!"
  expect tab.is_visible(css(".bill .entry:nth-child(3) hr"))

  // This is README.md's example.
  expect finished_bill(tab) == [
    "goose | 12 | 6",
    "plum pudding | 3 | 9",
    "1 lb tea | 2 | 8",
    "2 lb rice | - | 5",
    "1 tin mustard | - | 7",
    "1 box matches | - | 1",
  ]
  expect sum_of_bill(tab) == 240 and head_count(tab) == (1, 0, 0)
  expect tab.count(css(".bill hr")) == 1 and tab.texts(css(".bill .serial")) == ["To order"]
}

test "a bicycle at 19s 11d brings thirty coins at once, and needs only the matches" {
  tab = open_order("bicycle.19.11")
  scroll_to(tab, :mount, 1, progress: 0.01)
  expect head_count(tab) == (0, 19, 11)
  expect finished_bill(tab) == ["bicycle | 19 | 11", "1 box matches | - | 1"]
  expect writing_in(tab, ".total") == ["total", "1", "-", "-"]
  expect tab.count(css("hr")) == 0 and not tab.has_text(css(".playbill"), "Your order comes to")
}

test "a hat and boots are made up with sweets" {
  set_time_limit(2m)
  tab = open_order("mum's hat.9.11_boots & laces.9.9")
  for (move, priced, board) in [
    (Move.pose, 1, "0 9 11"),
    (:mount, 2, "0 18 20"),
    (:rule_off, 2, "0 19 8"),
    (:tremble, 3, "0 19 11"),
  ] {
    scroll_to(tab, move, priced)
    expect scoreboard(tab) == board
  }

  expect tab.has_text(css(".playbill"), "Your order comes to")
  expect finished_bill(tab) == [
    "mum's hat | 9 | 11",
    "boots & laces | 9 | 9",
    "1 bag sweets | - | 3",
    "1 box matches | - | 1",
  ]
}

test "a visitor's own matches get no ladder or spotlight" {
  set_time_limit(2m)
  tab = open_order("matches.0.1_{"w".repeat(18)}.2.6")
  scroll_to(tab, :climb, 1)
  expect head_count(tab) == (0, 0, 1) and tab.count(css(".ladder, .spotlight")) == 0
  scroll_to(tab, :call, 1)
  expect cry(tab) == "For the {"w".repeat(18)}, half a crown!"
  [.., last_scene] = scenes_in(tab) else panic("there's no show")
  scroll_to(tab, :ladder, last_scene.priced)
  expect tab.count(css(".ladder, .spotlight")) == 2
  expect finished_bill(tab).last() == "1 box matches | - | 1"
}

test "the encore counts a visitor's purchases, and says that the bill was their own" {
  tab = open_order("bicycle.19.11")
  scroll(tab, 99_999.0)
  expect tab.is_visible("2 purchases, one elephant")
  expect tab.has_text(css(".encore"), "That was your own bill")
}
