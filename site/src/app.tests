import test_tabs { css, open_tab, role }
import ./helpers { head_count, open_show, scoreboard, scroll, scroll_to }

with test_tabs

test "the poster opens with its title" {
  expect open_tab("/").is_visible(role(:heading, "The Astounding Final Penny"))
}

test "a price runs in, climbs, and carries" {
  tab = open_show()
  expect head_count(tab) == (0, 0, 0)
  scroll_to(tab, :pose, 1)
  expect head_count(tab) == (0, 2, 10)
  scroll_to(tab, :tumble, 2, progress: 0.3)
  expect head_count(tab) == (0, 3, 18)
  scroll_to(tab, :tumble, 2, progress: 0.8)
  expect head_count(tab) == (0, 4, 6)
  expect tab.name_of(css(".stage")) == "In the ring: 4 shillings and 6 pennies"
}

test "the last penny brings on the elephant, and scrolling back sends everyone off" {
  set_time_limit(2m)
  tab = open_show()
  scroll_to(tab, :tremble, 15)
  expect head_count(tab) == (0, 19, 11)
  expect tab.count(css(".stage .worried")) == 30
  scroll_to(tab, :ladder, 16)
  expect head_count(tab) == (0, 19, 12)
  scroll_to(tab, :grand_tumble, 16, progress: 0.2)
  expect head_count(tab) == (0, 20, 0)
  scroll(tab, 99_999.0)
  expect head_count(tab) == (1, 0, 0)
  scroll(tab, -99_999.0)
  expect head_count(tab) == (0, 0, 0)
}

test "the headline beside the ring is for the price that's in it" {
  tab = open_show()
  expect tab.texts(css(".price"))[..3] == ["two and tenpence", "one and eightpence", "ninepence"]
  for (priced, title) in [(1, "Tremendous tea"), (15, "Venerable currants")] {
    scroll_to(tab, :mount, priced)
    expect 100.0 < tab.bounding_box(role(:heading, title)).y < 400.0
  }

  scroll_to(tab, :ovation, 16)
  expect 100.0 < tab.bounding_box(role(:heading, "The Pound!")).y < 400.0
}

test "the grocer calls each price and each total, and the board agrees" {
  tab = open_show()
  scroll_to(tab, :call, 1)
  expect tab.texts(css(".grocer text")).join(" ") == "For the bacon, one and eightpence!"
  expect tab.attribute(css(".stage .goods"), "data-shape") == "joint"
  expect scoreboard(tab) == "0 2 10"
  scroll_to(tab, :climb, 2)
  expect scoreboard(tab) == "0 3 18" and tab.texts(css(".full text")) == ["pence"]
  scroll_to(tab, :pose, 2)
  expect tab.texts(css(".grocer text")).join(" ") == "Which makes four and sixpence!"
  expect scoreboard(tab) == "0 4 6" and tab.count(css(".full")) == 0
}

test "the customer remembers the matches at nineteen and elevenpence" {
  tab = open_show()
  scroll_to(tab, :tremble, 15)
  expect tab.count(css(".stage .customer")) == 0
  scroll_to(tab, :remember, 15)
  expect tab.texts(css(".stage .customer text")).join(" ")
    == "Oh! I nearly forgot. A box of matches!"
  expect scoreboard(tab) == "0 19 11"
}

test "the smallest penny climbs a ladder that's let down for her alone" {
  tab = open_show()
  scroll_to(tab, :tremble, 15)
  expect tab.count(css(".ladder")) == 0
  scroll_to(tab, :ladder, 16)
  pennies = tab.bounding_boxes(css(".stage .penny"))
  expect pennies[11].overlaps(tab.bounding_box(css(".ladder")))
  expect pennies[10].y < pennies[11].y < pennies[0].y
  expect pennies[..11].all(other => other.height > pennies[11].height)
}

test "the strongmen tumble in front of the balloon and the board" {
  tab = open_show()
  scroll_to(tab, :grand_tumble, 16, progress: 0.3)
  expect tab.count(css(".grocer ~ .shilling")) == 20
  expect tab.count(css(".scoreboard ~ .shilling")) == 20
}

test "the ring, the bill and the headline all fit the window, and none covers another" {
  set_time_limit(2m)
  (width, height) = each((320, 568), (390, 800), (844, 390), (1024, 768), (1440, 680))

  // No bill can be longer than this one, with 19 lines.
  tab = open_show(seed: 19_458)
  tab.resize(width, height)
  scroll_to(tab, :remember, 18)
  expect not tab.bounding_box("Play").overlaps(tab.bounding_box(css(".bill .paper")))
  expect not tab.overflows_horizontally(css("html"))
  parts = [css(".stage"), css(".bill .paper"), css(".headline", showing: "the most striking")]
  boxes = parts.map(part => tab.bounding_box(part))
  for at, box in boxes {
    expect box.x >= 0.0 and box.x + box.width <= F64(width)
    expect box.y >= 0.0 and box.y + box.height <= F64(height)
    expect not boxes[..at].any(other => other.overlaps(box))
  }
}

test "the next placard is clear of the soap's and the pickles' price and boast" {
  set_time_limit(2m)
  soap = ("Uncatchable soap", "elevenpence", "The great escapologist. No hand can hold it.")
  pickles = ("Astonishing pickles", "elevenpence", "Have held their breath since last September.")
  (seed, (title, price, boast), width, height) = each(
    (17, soap, 844, 390),
    (17, soap, 932, 380),
    (17, soap, 1920, 950),
    (77, pickles, 1440, 520),
    (77, pickles, 844, 340),
  )
  tab = open_show(seed: seed)
  tab.resize(width, height)
  act = ".act:has([aria-label='{title}'])"
  expect tab.texts(css("{act} :is(.price, .boast)")) == [price, boast]
  placard = tab.bounding_box(css("{act} + .act .feat"))
  for part in tab.bounding_boxes(css("{act} .headline > *")) { expect not part.overlaps(placard) }
}

test "Play is in reach, and covers no figure, all the way down the bill at the foot of the poster" {
  set_time_limit(2m)
  tab = open_show()
  tab.set_reduced_motion(true)
  tab.resize(480, 320)
  scroll(tab, tab.bounding_box(css(".receipt")).y - 320.0)
  for _ in 0..30 {
    scroll(tab, 30.0, pause: 200ms)
    play = tab.bounding_box("Play")
    figures = tab.bounding_boxes(css(".receipt [role=group] .handwriting"))
    expect figures.size == 16 * 2 + 3 and not figures.any(figure => figure.overlaps(play))
    expect play.y >= 0.0 and play.y + play.height <= 320.0
  }

  expect tab.bounding_box(css(".receipt .total")).y < 200.0
}

test "a narrow window doesn't scroll sideways, at the title, in the show or at the encore" {
  tab = open_show(seed: 9963)
  tab.resize(280, 653)
  for pixels in [0.0, 5000.0, 99_999.0] {
    scroll(tab, pixels)
    expect not tab.overflows_horizontally(css("html"))
  }
}

// test/windows.mjs tries the taller ones.
test "a window that's too short for the bill still doesn't scroll sideways" {
  set_time_limit(2m)
  tab = open_show(seed: -9_223_372_036_854_775_807)
  tab.set_reduced_motion(true)
  scroll(tab, 99_999.0)
  for width in [280, 320, 479, 900] {
    for height in [120, 279, 319, 479] {
      tab.resize(width, height)
      expect (width, height, tab.overflows_horizontally(css("html"))) == (width, height, false)
    }
  }
}
