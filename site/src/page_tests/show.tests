// What the ring, the grocer and the headlines show, from the title to the elephant.
import test_tabs { css, open_tab, role }
import ./helpers { cry, head_count, open_show, scoreboard, scroll, scroll_to }

with test_tabs

test "the poster opens with its title" {
  expect open_tab("/").is_visible(role(:heading, "The Astounding Final Penny"))
}

test "a price runs in, climbs, and carries" {
  tab = open_show()
  expect head_count(tab) == (0, 0, 0)
  scroll_to(tab, :pose, 1)
  expect head_count(tab) == (0, 2, 10)
  scroll_to(tab, :tumble, 2, progress: 0.3)
  expect head_count(tab) == (0, 3, 18)
  scroll_to(tab, :tumble, 2, progress: 0.8)
  expect head_count(tab) == (0, 4, 6)
  expect tab.name_of(css(".stage")) == "In the ring: 4 shillings and 6 pennies"
}

test "the last penny brings on the elephant, and scrolling back sends everyone off" {
  set_time_limit(2m)
  tab = open_show()
  scroll_to(tab, :tremble, 15)
  expect head_count(tab) == (0, 19, 11)
  expect tab.count(css(".stage .worried")) == 30
  scroll_to(tab, :ladder, 16)
  expect head_count(tab) == (0, 19, 12)
  scroll_to(tab, :grand_tumble, 16, progress: 0.2)
  expect head_count(tab) == (0, 20, 0)
  scroll(tab, 99_999.0)
  expect head_count(tab) == (1, 0, 0)
  scroll(tab, -99_999.0)
  expect head_count(tab) == (0, 0, 0)
}

test "the headline beside the ring is for the price that's in it" {
  tab = open_show()
  expect tab.texts(css(".price"))[..3] == ["two and tenpence", "one and eightpence", "ninepence"]
  for (priced, title) in [(1, "Tremendous tea"), (15, "Venerable currants")] {
    scroll_to(tab, :mount, priced)
    expect 100.0 < tab.bounding_box(role(:heading, title)).y < 400.0
  }

  scroll_to(tab, :ovation, 16)
  expect 100.0 < tab.bounding_box(role(:heading, "The Pound!")).y < 400.0
}

test "each ware's headline has its lead-in, and each placard its cry and its strongman" {
  tab = open_show()
  for (title, lead_in) in [
    ("Tremendous tea", "First in the ring"),
    ("Breathtaking bacon", "By popular demand"),
    ("Incandescent candles", "At vast expense"),
    ("Astonishing pickles", "Never before added"),
  ] {
    expect tab.texts(css(".act:has([aria-label='{title}']) .billing")) == [lead_in]
  }

  expect tab.texts(css(".act:has([aria-label='Breathtaking bacon']) + .act .feat .boast"))
    == ["Over they go! A dozen acrobats go up, and down comes the Mighty Argento."]
  expect tab.texts(css(".act:has([aria-label='Incandescent candles']) + .act .feat .boast"))
    == ["Carry one! A dozen acrobats go up, and down comes Hercules of the Mint."]
}

test "the grocer calls each price and each total, and the board agrees" {
  tab = open_show()
  scroll_to(tab, :call, 1)
  expect cry(tab) == "For the bacon, one and eightpence!"
  expect tab.attribute(css(".stage .goods"), "data-shape") == "joint"
  expect scoreboard(tab) == "0 2 10"
  scroll_to(tab, :climb, 2)
  expect scoreboard(tab) == "0 3 18" and tab.texts(css(".full text")) == ["pence"]
  scroll_to(tab, :pose, 2)
  expect cry(tab) == "Which makes four and sixpence!"
  expect scoreboard(tab) == "0 4 6" and tab.count(css(".full")) == 0
}

test "the customer remembers the matches at nineteen and elevenpence" {
  tab = open_show()
  scroll_to(tab, :tremble, 15)
  expect tab.count(css(".stage .customer")) == 0
  scroll_to(tab, :remember, 15)
  expect tab.texts(css(".stage .customer text")).join(" ")
    == "Oh! I nearly forgot. A box of matches!"
  expect scoreboard(tab) == "0 19 11"
}

test "the smallest penny climbs a ladder that's let down for her alone" {
  tab = open_show()
  scroll_to(tab, :tremble, 15)
  expect tab.count(css(".ladder")) == 0
  scroll_to(tab, :ladder, 16)
  pennies = tab.bounding_boxes(css(".stage .penny"))
  expect pennies[11].overlaps(tab.bounding_box(css(".ladder")))
  expect pennies[10].y < pennies[11].y < pennies[0].y
  expect pennies[..11].all(other => other.height > pennies[11].height)
}

test "the strongmen tumble in front of the balloon and the board" {
  tab = open_show()
  scroll_to(tab, :grand_tumble, 16, progress: 0.3)
  expect tab.count(css(".grocer ~ .shilling")) == 20
  expect tab.count(css(".scoreboard ~ .shilling")) == 20
}

test "the grocer offers to wrap the elephant, and the encore gives the bill's number" {
  tab = open_show()
  scroll(tab, 99_999.0)
  expect cry(tab) == "One pound exactly. Shall I wrap her up?"
  expect tab.has_text(css(".encore"), "That was bill No. 1.")
}
