// Pausing anywhere, and scrolling back.
import test_tabs { BoundingBox, BrowserTab, css, wait }
import ../rules/show { Move }
import ./helpers {
  distance_to, goose, head_count, open_order, open_show, scenes_in, scoreboard, scroll, scroll_to,
  sum_of_bill,
}

with test_tabs

test "wherever scrolling pauses, the performers are worth the prices on the bill" {
  set_time_limit(4m)
  tab = open_show(seed: 40)
  scroll(tab, 900.0)
  while head_count(tab).0 == 0 {
    scroll(tab, 731.0)
    (pounds, shillings, pence) = head_count(tab)
    expect 240 * pounds + 12 * shillings + pence == sum_of_bill(tab)
    expect scoreboard(tab) == "{pounds} {shillings} {pence}"
  }
}

test "a pause just after the call still brings the whole price into the ring" {
  tab = open_show()
  scroll_to(tab, :call, 0, progress: 0.99)
  expect head_count(tab) == (0, 0, 0) and sum_of_bill(tab) == 0
  scroll(tab, 5.0)
  expect head_count(tab) == (0, 2, 10) and sum_of_bill(tab) == 34
  stage = tab.bounding_box(css(".stage"))
  for box in tab.bounding_boxes(css(".stage .penny, .stage .shilling")) {
    expect box.x + box.width <= stage.x + stage.width
  }
}

test "with reduced motion, the ring cuts straight to where it's scrolled" {
  tab = open_show()
  tab.set_reduced_motion(true)
  tab.scroll_by(css("html"), 0.0, 99_999.0)
  wait(300ms)
  expect head_count(tab) == (1, 0, 0) and tab.is_visible(css(".bill .stamp"))
}

test "scrolling back to the middle of a tumble finds everyone where they were" {
  set_time_limit(2m)
  tab = open_show()
  performers = css(".stage .penny, .stage .shilling")
  scroll_to(tab, :tumble, 2, progress: 0.3)
  (places, words) = (tab.bounding_boxes(performers), tab.screen())
  scroll(tab, 9000.0)
  expect tab.bounding_boxes(performers) != places
  scroll(tab, -9000.0)
  expect tab.bounding_boxes(performers) == places and tab.screen() == words
}

// Returns the numbers of the scenes that have such a move.
fn scenes_with(tab: BrowserTab, is_wanted: fn(Move) -> Bool) -> List<Int> {
  show = scenes_in(tab)
  List.filled_by(show.size, at => at).filter(at => is_wanted(show[at].move))
}

data Snapshot { at: Int, progress: F64, boxes: List<BoundingBox>, words: List<Text> }

// Scrolls down through these scenes and back up, and returns those that were different on the way
// back.
fn scenes_not_undone(tab: BrowserTab, stops: [Int], shapes: Str, pause: Duration) -> List<Int> {
  show = scenes_in(tab)
  var snapshots = List<Snapshot>(), changed = List<Int>()
  for at in stops {
    progress = [0.213, 0.467, 0.709, 0.883][at % 4]
    scroll(tab, distance_to(tab, show, at, progress), pause: pause)
    snapshots.push(Snapshot {
      at,
      progress,
      boxes: tab.bounding_boxes(shapes),
      words: tab.texts(css("#pinned")),
    })
  }

  // A ring that never moved would be the same on the way back too.
  for at in 1..snapshots.size { expect snapshots[at].boxes != snapshots[at - 1].boxes }

  scroll(tab, 99_999.0, pause: pause)
  for seen in reverse snapshots {
    scroll(tab, distance_to(tab, show, seen.at, seen.progress), pause: pause)
    if tab.bounding_boxes(shapes) != seen.boxes or tab.texts(css("#pinned")) != seen.words {
      changed.push(seen.at)
    }
  }

  changed
}

// Entrances are left out, since scrolling can't stop in one.
test "scrolling back through every scene finds each shape in the ring and the bill where it was" {
  set_time_limit(5m)
  tab = open_show(seed: each(1, 9963))
  stops = scenes_with(tab, move => move != :enter)
  tab.set_reduced_motion(true)
  expect scenes_not_undone(tab, stops, css("#pinned *"), 300ms) == []
}

// Only a visitor's bill is ruled off.
test "gliding back undoes every kind of move" {
  set_time_limit(5m)
  tab = open_show(seed: 40)
  show = scenes_in(tab)
  stops = Move.all
    .filter(move => move is not :enter | :rule_off)
    .map(move => show.find_last_where(scene => scene.move == move) else panic("no such scene"))
    .sorted()

  // A worried performer shivers by the clock, and not by the scroll bar. Reduced motion stills
  // that, so the test above compares those too.
  shapes = css("#pinned :not(.worried, .worried *, :has(.worried))")
  expect scenes_not_undone(tab, stops, shapes, 3s) == []
}

test "scrolling back undoes every scene of a visitor's bill" {
  set_time_limit(5m)
  tab = open_order(goose)
  tab.set_reduced_motion(true)
  stops = scenes_with(tab, move => move != :enter)
  expect scenes_not_undone(tab, stops, css("#pinned *"), 300ms) == []
}

test "gliding back undoes a crowd's flexing and the ruling off" {
  set_time_limit(2m)
  tab = open_order(goose)
  stops = scenes_with(tab, move => move is :mount | :rule_off)
  expect scenes_not_undone(tab, stops, css("#pinned *"), 3s) == []
}
