import test_tabs { css, wait }
import ./helpers { head_count, open_show, scoreboard, scroll_to, writing_in }
import ./lettering/pen_strokes { strokes }
import ./lettering/wood_blocks { block }
import ./rules/order { Name }
import ./rules/wares { Ware }

test "the grocer can write every ware" {
  for ware in Ware.all {
    for character in "{ware.measure} {ware.name}".chars { expect strokes(character).0 > 0.0 }
  }
}

test "the grocer can write, and the printer can set, every character that a name may have" {
  var count = 0
  for byte in 0..128 {
    name = Name.of("{Char(u8(byte))}") else continue
    for character in name.chars { expect strokes(character).0 > 0.0 }
    for character in name.upper_ascii().chars { expect block(character).0 > 0.0 }
    count += 1
  }

  expect count == 26 + 10 + 4
}

test "the bill keeps pace with the ring, and is unwritten on the way back" with test_tabs {
  tab = open_show()
  scroll_to(tab, :pose, 3)
  expect writing_in(tab, ".entry:nth-child(1)") == ["1 lb tea", "2", "10"]
  expect writing_in(tab, ".entry:nth-child(2)") == ["1 lb bacon", "1", "8"]
  expect writing_in(tab, ".entry:nth-child(3)") == ["1 doz candles", "-", "9"]
  expect writing_in(tab, ".total") == ["so far", "-", "5", "3"]

  scroll_to(tab, :call, 1)
  expect tab.count(css(".bill .entry")) == 2
  expect writing_in(tab, ".entry:nth-child(2)") == ["1 lb bacon"]
  expect writing_in(tab, ".total") == ["so far", "-", "2", "10"]
}

test "the bill and the board don't carry until the ring does" with test_tabs {
  tab = open_show()
  scroll_to(tab, :tumble, 2, progress: 0.01)
  expect writing_in(tab, ".total") == ["so far", "-", "3", "18"] and scoreboard(tab) == "0 3 18"
  scroll_to(tab, :tumble, 2, progress: 0.99)
  expect writing_in(tab, ".total") == ["so far", "-", "4", "6"] and scoreboard(tab) == "0 4 6"
}

test "the total carries one column at a time, and then the bill is paid" with test_tabs {
  tab = open_show()
  scroll_to(tab, :ladder, 16)
  expect writing_in(tab, ".entry:nth-child(16)") == ["1 box matches", "-", "1"]
  expect writing_in(tab, ".total") == ["so far", "-", "19", "12"]
  scroll_to(tab, :grand_tumble, 16, progress: 0.2)
  expect writing_in(tab, ".total") == ["so far", "-", "20", "-"]
  expect not tab.is_visible(css(".stamp"))
  scroll_to(tab, :ovation, 16)
  expect writing_in(tab, ".total") == ["total", "1", "-", "-"]
  expect tab.is_visible(css(".stamp"))
}

test "in a squarish window, the ring can be checked against the bill" with test_tabs {
  (width, height) = each((683, 650), (512, 510))
  tab = open_show()
  tab.resize(width, height)
  scroll_to(tab, :call, 14, progress: 0.99)
  expect head_count(tab) == (0, 18, 10)
  expect writing_in(tab, ".entry:nth-child(14)") == ["1 tin mustard", "-", "6"]
  expect writing_in(tab, ".entry:nth-child(15)") == ["2 lb currants"]
  expect writing_in(tab, ".total") == ["so far", "-", "18", "10"]

  // A line of handwriting is four thirds of an em high.
  for line in tab.bounding_boxes(css(".bill .handwriting")) { expect line.height * 0.75 >= 10.0 }
}

test "on a phone that's held sideways, the stamp leaves the pound in sight" with test_tabs {
  tab = open_show()
  tab.resize(844, 390)
  scroll_to(tab, :ovation, 16)
  pound = tab.bounding_box(css(".bill .total [aria-label=pounds] .handwriting"))
  expect not tab.bounding_box(css(".bill .stamp")).overlaps(pound)
}

test "at any size of window, the stamp is on the bill and clear of its figures" with test_tabs {
  set_time_limit(2m)
  tab = open_show()
  tab.set_reduced_motion(true)
  scroll_to(tab, :ovation, 16)
  for width in [320, 390, 568, 844, 1440] {
    for height in [320, 500, 568, 800, 1200] {
      tab.resize(width, height)
      wait(300ms)
      stamp = tab.bounding_box(css(".bill .stamp"))
      figures = tab.bounding_boxes(css(".bill :is([role=group], .total) .handwriting"))
      expect stamp.overlaps(tab.bounding_box(css(".bill .total")))
      expect (width, height, figures.count(figure => figure.overlaps(stamp))) == (width, height, 0)
    }
  }
}
