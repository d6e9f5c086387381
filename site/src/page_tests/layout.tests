// What fits the window, and what mustn't cover what. The scripts in test/ try many more windows.
import test_tabs { BrowserTab, css, wait }
import ./helpers { at_title, head_count, open_page, open_show, scroll, scroll_to, writing_in }

with test_tabs

type Fold = whole | folded

// A whole bill has its heading and room for every line. A folded one has room for two, and only
// then is there another at the foot of the poster.
fn expect_bill(tab: BrowserTab, fold: Fold) {
  rows = tab.bounding_box(css(".bill ol")).height / tab.bounding_box(css(".bill .heads")).height
  expect (rows < 2.1) == (fold == :folded)
  expect tab.is_visible(css(".bill header")) == (fold == :whole)
  expect tab.is_visible(css(".receipt")) == (fold == :folded)
}

test "a bill of 19 lines folds at 520 px high, and one of 20 at 649" {
  set_time_limit(2m)
  (address, lines, between) = each(
    ("/?seed=19458", 19, Fold.whole),
    ("/?order=pins.0.1_pins.0.1_pins.0.1_pins.0.1_pins.0.1_pins.0.1", 20, Fold.folded),
  )
  tab = open_page(address)
  expect tab.count(css(".bill li")) == lines
  for (height, fold) in [(650, Fold.whole), (649, between), (521, between), (520, :folded)] {
    tab.resize(1280, height)
    expect_bill(tab, fold)
  }
}

test "the bill is beside the ring with Play at the bottom, or below it with Play at the top" {
  set_time_limit(2m)
  (width, height, fold, is_stacked) = each(
    (601, 521, Fold.whole, false),
    (600, 479, Fold.folded, false),
    (600, 480, Fold.folded, true),
    (600, 521, Fold.folded, true),
    (700, 701, Fold.folded, true),
  )
  tab = open_show()
  tab.resize(width, height)
  scroll_to(tab, :pose, 1)
  expect_bill(tab, fold)
  (ring, bill) = (tab.bounding_box(css(".stage")), tab.bounding_box(css(".bill .paper")))
  play = tab.bounding_box("Play")
  if is_stacked {
    expect bill.y >= ring.y + ring.height and 0.0 <= play.y < 20.0
  } else {
    expect bill.x >= ring.x + ring.width and 0.0 <= F64(height) - play.y - play.height < 20.0
  }
}

test "the ring, the bill and the headline all fit the window, and none covers another" {
  set_time_limit(2m)
  (width, height) = each((320, 568), (390, 800), (844, 390), (1024, 768), (1440, 680))

  // No bill can be longer than this one, with 19 lines.
  tab = open_show(seed: 19_458)
  tab.resize(width, height)
  scroll_to(tab, :remember, 18)
  expect not tab.bounding_box("Play").overlaps(tab.bounding_box(css(".bill .paper")))
  expect not tab.overflows_horizontally(css("html"))
  parts = [css(".stage"), css(".bill .paper"), css(".headline", showing: "the most striking")]
  boxes = parts.map(part => tab.bounding_box(part))
  for at, box in boxes {
    expect box.x >= 0.0 and box.x + box.width <= F64(width)
    expect box.y >= 0.0 and box.y + box.height <= F64(height)
    expect not boxes[..at].any(other => other.overlaps(box))
  }
}

test "in a squarish window, the ring can be checked against the bill" {
  (width, height) = each((683, 650), (512, 510))
  tab = open_show()
  tab.resize(width, height)
  scroll_to(tab, :call, 14, progress: 0.99)
  expect head_count(tab) == (0, 18, 10)
  expect writing_in(tab, ".entry:nth-child(14)") == ["1 tin mustard", "-", "6"]
  expect writing_in(tab, ".entry:nth-child(15)") == ["2 lb currants"]
  expect writing_in(tab, ".total") == ["so far", "-", "18", "10"]

  // A line of handwriting is four thirds of an em high.
  for line in tab.bounding_boxes(css(".bill .handwriting")) { expect line.height * 0.75 >= 10.0 }
}

test "on a phone that's held sideways, the stamp leaves the pound in sight" {
  tab = open_show()
  tab.resize(844, 390)
  scroll_to(tab, :ovation, 16)
  pound = tab.bounding_box(css(".bill .total [aria-label=pounds] .handwriting"))
  expect not tab.bounding_box(css(".bill .stamp")).overlaps(pound)
}

test "at any size of window, the stamp is on the bill and clear of its figures" {
  set_time_limit(2m)
  tab = open_show()
  tab.set_reduced_motion(true)
  scroll_to(tab, :ovation, 16)
  for width in [320, 390, 568, 844, 1440] {
    for height in [320, 500, 568, 800, 1200] {
      tab.resize(width, height)
      wait(300ms)
      stamp = tab.bounding_box(css(".bill .stamp"))
      figures = tab.bounding_boxes(css(".bill :is([role=group], .total) .handwriting"))
      expect stamp.overlaps(tab.bounding_box(css(".bill .total")))
      expect (width, height, figures.count(figure => figure.overlaps(stamp))) == (width, height, 0)
    }
  }
}

test "the next placard is clear of the soap's and the pickles' price and boast" {
  set_time_limit(2m)
  soap = ("Uncatchable soap", "elevenpence", "The great escapologist. No hand can hold it.")
  pickles = ("Astonishing pickles", "elevenpence", "Have held their breath since last September.")
  (seed, (title, price, boast), width, height) = each(
    (17, soap, 844, 390),
    (17, soap, 932, 380),
    (17, soap, 1920, 950),
    (77, pickles, 1440, 520),
    (77, pickles, 844, 340),
  )
  tab = open_show(seed: seed)
  tab.resize(width, height)
  act = ".act:has([aria-label='{title}'])"
  expect tab.texts(css("{act} :is(.price, .boast)")) == [price, boast]
  placard = tab.bounding_box(css("{act} + .act .feat"))
  for part in tab.bounding_boxes(css("{act} .headline > *")) { expect not part.overlaps(placard) }
}

test "Play is in reach, and covers no figure, all the way down the bill at the foot of the poster" {
  set_time_limit(2m)
  tab = open_show()
  tab.set_reduced_motion(true)
  tab.resize(480, 320)
  scroll(tab, tab.bounding_box(css(".receipt")).y - 320.0)
  for _ in 0..30 {
    scroll(tab, 30.0, pause: 200ms)
    play = tab.bounding_box("Play")
    figures = tab.bounding_boxes(css(".receipt [role=group] .handwriting"))
    expect figures.size == 16 * 2 + 3 and not figures.any(figure => figure.overlaps(play))
    expect play.y >= 0.0 and play.y + play.height <= 320.0
  }

  expect tab.bounding_box(css(".receipt .total")).y < 200.0
}

test "Play doesn't cover the form's button at the title" {
  tab = open_show()
  for (width, height) in [(280, 480), (480, 320), (667, 375), (700, 560), (901, 500)] {
    tab.resize(width, height)
    expect not tab.bounding_box(at_title).overlaps(tab.bounding_box("Play"))
  }
}

test "the form's button is on the title's first screen" {
  tab = open_show()
  for (width, height) in [(280, 480), (390, 560), (512, 510), (667, 375), (1280, 800)] {
    tab.resize(width, height)
    expect tab.bounding_box(css(".masthead")).height == F64(height)
    expect not tab.overflows_horizontally(css(".masthead .row"))
  }
}

test "a narrow window doesn't scroll sideways, at the title, in the show or at the encore" {
  tab = open_show(seed: 9963)
  tab.resize(280, 653)
  for pixels in [0.0, 5000.0, 99_999.0] {
    scroll(tab, pixels)
    expect not tab.overflows_horizontally(css("html"))
  }
}

// test/windows.mjs tries the taller ones.
test "a window that's too short for the bill still doesn't scroll sideways" {
  set_time_limit(2m)
  tab = open_show(seed: -9_223_372_036_854_775_807)
  tab.set_reduced_motion(true)
  scroll(tab, 99_999.0)
  for width in [280, 320, 479, 900] {
    for height in [120, 279, 319, 479] {
      tab.resize(width, height)
      expect (width, height, tab.overflows_horizontally(css("html"))) == (width, height, false)
    }
  }
}
