import test_tabs { BoundingBox, BrowserTab, css, open_tab, role, wait }
import ./helpers {
  distance_to, finished_bill, goose, head_count, meat_in, open_order, open_page, open_show,
  scenes_in, scoreboard, scroll, scroll_to, writing_in,
}
import ./rules/address { scraps }
import ./rules/show { Move }

with test_tabs

test "an address with no usable seed is given one, which survives a reload" {
  set_time_limit(2m)
  tab = open_tab(each("/", "/?seed=", "/?seed=tea", "/?seed=99999999999999999999"))
  number = tab.address().strip_prefix("/?seed=")?.to_int() else 0
  expect tab.texts(css(".serial")) == ["No. {number}"]
  prices = tab.texts(css(".price"))
  tab.reload()
  expect tab.texts(css(".price")) == prices
}

test "another bill starts from an empty ring, and Back returns to the old one" {
  tab = open_show()
  prices = tab.texts(css(".price"))
  scroll(tab, 99_999.0)
  expect tab.is_visible("16 purchases, one elephant")
  tab.click("Another bill")
  wait(1s)
  expect tab.address() != "/?seed=1" and tab.texts(css(".price")) != prices
  expect head_count(tab) == (0, 0, 0) and tab.bounding_box(css("#show")).y.abs() < 1.0
  tab.back()
  expect tab.address() == "/?seed=1" and tab.texts(css(".price")) == prices
}

test "the same bill can be watched again" {
  tab = open_show()
  scroll(tab, 99_999.0)
  tab.click("The same again")
  wait(1s)
  expect tab.address() == "/?seed=1" and head_count(tab) == (0, 0, 0)
  expect tab.bounding_box(css("#show")).y.abs() < 1.0
}

// Adds up the prices that are written on the bill, as a suspicious customer would.
fn sum_of_bill(tab: BrowserTab) -> Int {
  var sum = 0
  for row in 1..=tab.count(css(".bill .entry")) {
    if writing_in(tab, ".entry:nth-child({row})") is [_, shillings, pence] {
      sum += 12 * figure(shillings) + figure(pence)
    }
  }

  sum
}

fn figure(writing: Str) -> Int {
  if writing == "-" { 0 } else { writing.to_int() else panic("that's not a figure") }
}

test "wherever scrolling pauses, the performers are worth the prices on the bill" {
  set_time_limit(4m)
  tab = open_show(seed: 40)
  scroll(tab, 900.0)
  while head_count(tab).0 == 0 {
    scroll(tab, 731.0)
    (pounds, shillings, pence) = head_count(tab)
    expect 240 * pounds + 12 * shillings + pence == sum_of_bill(tab)
    expect scoreboard(tab) == "{pounds} {shillings} {pence}"
  }
}

test "a pause just after the call still brings the whole price into the ring" {
  tab = open_show()
  scroll_to(tab, :call, 0, progress: 0.99)
  expect head_count(tab) == (0, 0, 0) and sum_of_bill(tab) == 0
  scroll(tab, 5.0)
  expect head_count(tab) == (0, 2, 10) and sum_of_bill(tab) == 34
  stage = tab.bounding_box(css(".stage"))
  for box in tab.bounding_boxes(css(".stage .penny, .stage .shilling")) {
    expect box.x + box.width <= stage.x + stage.width
  }
}

test "scrolling back to the middle of a tumble finds everyone where they were" {
  set_time_limit(2m)
  tab = open_show()
  performers = css(".stage .penny, .stage .shilling")
  scroll_to(tab, :tumble, 2, progress: 0.3)
  (places, words) = (tab.bounding_boxes(performers), tab.screen())
  scroll(tab, 9000.0)
  expect tab.bounding_boxes(performers) != places
  scroll(tab, -9000.0)
  expect tab.bounding_boxes(performers) == places and tab.screen() == words
}

// Returns the numbers of the scenes that have such a move.
fn scenes_with(tab: BrowserTab, is_wanted: fn(Move) -> Bool) -> List<Int> {
  show = scenes_in(tab)
  List.filled_by(show.size, at => at).filter(at => is_wanted(show[at].move))
}

data Snapshot { at: Int, progress: F64, boxes: List<BoundingBox>, words: List<Text> }

// Scrolls down through these scenes and back up, and returns those that were different on the way
// back.
fn scenes_not_undone(tab: BrowserTab, stops: [Int], shapes: Str, pause: Duration) -> List<Int> {
  show = scenes_in(tab)
  var snapshots = List<Snapshot>(), changed = List<Int>()
  for at in stops {
    progress = [0.213, 0.467, 0.709, 0.883][at % 4]
    scroll(tab, distance_to(tab, show, at, progress), pause: pause)
    snapshots.push(Snapshot {
      at,
      progress,
      boxes: tab.bounding_boxes(shapes),
      words: tab.texts(css("#pinned")),
    })
  }

  // A ring that never moved would be the same on the way back too.
  for at in 1..snapshots.size { expect snapshots[at].boxes != snapshots[at - 1].boxes }

  scroll(tab, 99_999.0, pause: pause)
  for seen in reverse snapshots {
    scroll(tab, distance_to(tab, show, seen.at, seen.progress), pause: pause)
    if tab.bounding_boxes(shapes) != seen.boxes or tab.texts(css("#pinned")) != seen.words {
      changed.push(seen.at)
    }
  }

  changed
}

test "scrolling back through every scene finds each shape in the ring and the bill where it was" {
  set_time_limit(5m)
  tab = open_show(seed: each(1, 9963))
  stops = scenes_with(tab, move => move != :enter)
  tab.set_reduced_motion(true)
  expect scenes_not_undone(tab, stops, css("#pinned *"), 300ms) == []
}

// Only a visitor's bill is ruled off.
test "gliding back undoes every kind of move" {
  set_time_limit(5m)
  tab = open_show(seed: 40)
  show = scenes_in(tab)
  stops = Move.all
    .filter(move => move is not :enter | :rule_off)
    .map(move => show.find_last_where(scene => scene.move == move) else panic("no such scene"))
    .sorted()

  // A worried performer shivers by the clock, and not by the scroll bar. Reduced motion stills
  // that, so the test above compares those too.
  shapes = css("#pinned :not(.worried, .worried *, :has(.worried))")
  expect scenes_not_undone(tab, stops, shapes, 3s) == []
}

test "a shorter window doesn't move the show on" {
  tab = open_show()
  tab.resize(1280, 800)
  scroll_to(tab, :call, 9)
  tab.resize(1280, 600)
  wait(3s)
  expect head_count(tab) == (0, 11, 11)
}

test "a pause at the end of a call is kept when the layout changes, or just the width" {
  set_time_limit(2m)
  tab = open_show()
  tab.resize(1440, 900)
  scroll_to(tab, :call, 14, progress: 0.99)
  for (width, height) in [(683, 650), (280, 480), (1440, 900), (470, 480), (900, 480)] {
    tab.resize(width, height)
    wait(3s)
    expect head_count(tab) == (0, 18, 10) and scoreboard(tab) == "0 18 10"
    expect writing_in(tab, ".total") == ["so far", "-", "18", "10"]
  }
}

test "the show keeps its place through any change of window" {
  set_time_limit(3m)
  tab = open_show()
  tab.set_reduced_motion(true)
  for (move, priced) in [
    (Move.overture, 0),
    (:pose, 1),
    (:pose, 9),
    (:ladder, 16),
    (:ovation, 16),
  ] {
    scroll_to(tab, move, priced)
    words = tab.texts(css(".stage"))
    for (width, height) in [(390, 800), (844, 390), (1920, 1080), (1000, 1080), (1280, 701)] {
      tab.resize(width, height)
      wait(500ms)
      expect tab.texts(css(".stage")) == words and tab.bounding_box(css("#pinned")).y == 0.0
    }
  }
}

test "however a window is dragged about, the show doesn't move by a pixel" {
  set_time_limit(3m)
  (move, priced, progress) = each((Move.call, 14, 0.998), (Move.mount, 15, 0.004))
  tab = open_show()
  tab.set_reduced_motion(true)
  scroll_to(tab, move, priced, progress: progress)
  (company, top) = (head_count(tab), tab.bounding_box(css("#show")).y)

  // The width and the height change in turn.
  for step in 0..24 {
    tab.resize(280 + step / 2 * 173 % 700, 320 + (step + 1) / 2 * 89 % 400)
    wait(300ms)
    expect head_count(tab) == company
  }

  tab.resize(1280, 800)
  wait(300ms)
  expect tab.bounding_box(css("#show")).y == top
}

test "the encore's buttons stay in view when the whole bill appears above them" {
  set_time_limit(2m)
  tab = open_show()
  scroll(tab, 99_999.0)
  for (width, height) in [(390, 800), (1280, 800), (512, 510), (480, 320), (280, 480)] {
    tab.resize(width, height)
    wait(500ms)
    expect 0.0 <= tab.bounding_box("Another bill").y < F64(height)
  }
}

test "the title and the encore stay in view through any change of window" {
  set_time_limit(2m)
  (pixels, heading) = each((0.0, "The Astounding Final Penny"), (99_999.0, "Encore!"))
  tab = open_show()
  scroll(tab, pixels)
  for (width, height) in [(1920, 1080), (1280, 800), (1280, 600), (1280, 1000)] {
    tab.resize(width, height)
    wait(500ms)
    expect 0.0 <= tab.bounding_box(role(:heading, heading)).y < F64(height)
  }
}

test "with reduced motion, the ring cuts straight to where it's scrolled" {
  tab = open_show()
  tab.set_reduced_motion(true)
  tab.scroll_by(css("html"), 0.0, 99_999.0)
  wait(300ms)
  expect head_count(tab) == (1, 0, 0) and tab.is_visible(css(".bill .stamp"))
}

test "pressing things at random breaks nothing" {
  set_time_limit(2m)
  tab = open_show(seed: -9_223_372_036_854_775_807)
  tab.run_random_steps(20)
  expect tab.count(css(".stage")) == 1
}

fn cry(tab: BrowserTab) -> Text { tab.texts(css(".grocer text")).join(" ") }

test "a visitor's goose, pudding and tea are performed, ruled off and made up" {
  set_time_limit(2m)
  tab = open_order(goose)
  scroll_to(tab, :mount, 1)
  expect cry(tab) == "For the goose, twelve and sixpence!" and head_count(tab) == (0, 12, 6)
  expect tab.attribute(css(".stage .goods"), "data-shape") == "parcel"
  expect writing_in(tab, ".entry:nth-child(1)") == ["goose", "12", "6"]
  expect 100.0 < tab.bounding_box(role(:heading, "Mysterious goose")).y < 400.0
  scroll_to(tab, :climb, 2)
  expect scoreboard(tab) == "0 15 15"
  scroll_to(tab, :pose, 2)
  expect scoreboard(tab) == "0 16 3"

  scroll_to(tab, :climb, 3)
  expect tab.attribute(css(".stage .goods"), "data-shape") == "caddy"
  expect tab.has_text(css(".headline", showing: "two and eightpence"), "Plunges nightly")
  expect tab.count(css(".bill hr")) == 0
  scroll_to(tab, :rule_off, 3)
  expect 100.0 < tab.bounding_box(role(:heading, "eighteen and elevenpence")).y < 400.0
  expect cry(tab) == "Your order makes eighteen and elevenpence!"
  expect tab.is_visible(css(".bill .entry:nth-child(3) hr"))

  expect finished_bill(tab)[..3] == ["goose | 12 | 6", "plum pudding | 3 | 9", "1 lb tea | 2 | 8"]
  expect sum_of_bill(tab) == 240 and head_count(tab) == (1, 0, 0)
  expect tab.count(css(".bill hr")) == 1 and tab.texts(css(".bill .serial")) == ["To order"]
}

test "a bicycle at 19s 11d brings thirty coins at once, and needs only the matches" {
  tab = open_order("bicycle.19.11")
  scroll_to(tab, :mount, 1, progress: 0.01)
  expect head_count(tab) == (0, 19, 11)
  expect finished_bill(tab) == ["bicycle | 19 | 11", "1 box matches | - | 1"]
  expect writing_in(tab, ".total") == ["total", "1", "-", "-"]
  expect tab.count(css("hr")) == 0 and not tab.has_text(css(".playbill"), "Your order comes to")
}

test "a hat and boots are made up with sweets" {
  set_time_limit(2m)
  tab = open_order("mum's hat.9.11_boots & laces.9.9")
  for (move, priced, board) in [
    (Move.pose, 1, "0 9 11"),
    (:mount, 2, "0 18 20"),
    (:rule_off, 2, "0 19 8"),
    (:tremble, 3, "0 19 11"),
  ] {
    scroll_to(tab, move, priced)
    expect scoreboard(tab) == board
  }

  expect tab.has_text(css(".playbill"), "Your order comes to")
  expect finished_bill(tab) == [
    "mum's hat | 9 | 11",
    "boots & laces | 9 | 9",
    "1 bag sweets | - | 3",
    "1 box matches | - | 1",
  ]
}

test "a visitor's own matches get no ladder or spotlight" {
  set_time_limit(2m)
  tab = open_order("matches.0.1_{"w".repeat(18)}.2.6")
  scroll_to(tab, :climb, 1)
  expect head_count(tab) == (0, 0, 1) and tab.count(css(".ladder, .spotlight")) == 0
  scroll_to(tab, :call, 1)
  expect cry(tab) == "For the {"w".repeat(18)}, half a crown!"
  [.., last_scene] = scenes_in(tab) else panic("there's no show")
  scroll_to(tab, :ladder, last_scene.priced)
  expect tab.count(css(".ladder, .spotlight")) == 2
  expect finished_bill(tab).last() == "1 box matches | - | 1"
}

test "scrolling back undoes every scene of a visitor's bill" {
  set_time_limit(5m)
  tab = open_order(goose)
  tab.set_reduced_motion(true)
  stops = scenes_with(tab, move => move != :enter)
  expect scenes_not_undone(tab, stops, css("#pinned *"), 300ms) == []
}

test "gliding back undoes a crowd's flexing and the ruling off" {
  set_time_limit(2m)
  tab = open_order(goose)
  stops = scenes_with(tab, move => move is :mount | :rule_off)
  expect scenes_not_undone(tab, stops, css("#pinned *"), 3s) == []
}

test "an order's address shows the same bill after a reload, and in another browser" {
  set_time_limit(2m)
  tab = open_order(goose)
  (address, lines) = (tab.address(), finished_bill(tab))
  expect address == "/?order=goose.12.6_plum%20pudding.3.9_1%20lb%20tea.2.8"
  tab.reload()
  expect finished_bill(tab) == lines
  other = open_page("{address}&seed=7", browser: "a friend's")
  expect finished_bill(other) == lines and other.count(role(:alert)) == 0
}

test "an unreadable or forbidden order gets an ordinary bill, and a notice at the title" {
  set_time_limit(2m)
  bad = each("hat.15.0_boots.5.0", "a%3Cb.1.0", "a<b.1.0", "caf%E9.1.0", "%zz", "")
  tab = open_tab("/?order={bad}")
  prices = tab.texts(css(".price"))
  for _ in 0..2 {
    expect tab.has_text(css(".masthead [role=alert]"), "couldn't be read")
    expect tab.texts(css(".price")) == prices and tab.is_visible(role(:heading, "Tremendous tea"))
    expect tab.texts(css(".bill .serial"))[0].starts_with("No. ")
    tab.reload()
  }

  tab.click("Another bill")
  expect tab.count(role(:alert)) == 0
}

test "a seed's address has no notice" {
  tab = open_show()
  expect tab.count(role(:alert)) == 0
  expect tab.texts(css(".price"))[..2] == ["two and tenpence", "one and eightpence"]
}

test "apples and lentils are made up with ham, unless the address says no meat" {
  set_time_limit(2m)
  plain = open_order("apples.1.6_lentils.0.9")
  expect finished_bill(plain)[2..4] == ["1 lb coffee | 2 | 8", "1 lb ham | 2 | 9"]

  tab = open_order("apples.1.6_lentils.0.9", is_meatless: true)
  scroll_to(tab, :rule_off, 2)
  expect 100.0 < tab.bounding_box(role(:heading, "two and threepence")).y < 400.0
  lines = finished_bill(tab)
  expect lines[..2] == ["apples | 1 | 6", "lentils | - | 9"] and meat_in(lines) == []
  expect sum_of_bill(tab) == 27 + (17 * 12 + 8) + 1

  tab.reload()
  expect finished_bill(tab) == lines
  other = open_page("/?order=apples.1.6_lentils.0.9&meat=no", browser: "a friend's")
  expect finished_bill(other) == lines and other.count(role(:alert)) == 0
}

test "a visitor who says no meat still gets their own ham" {
  set_time_limit(2m)
  plain = open_order("ham.2.6_bread.0.4")
  expect meat_in(finished_bill(plain)).any(line => line.starts_with("3 tins sardines"))

  tab = open_order("ham.2.6_bread.0.4", is_meatless: true)
  scroll_to(tab, :mount, 1)
  expect cry(tab) == "For the ham, half a crown!"
  expect tab.attribute(css(".stage .goods"), "data-shape") == "joint"
  expect tab.has_text(css(".headline", showing: "Sawn in half"), "half a crown")
  lines = finished_bill(tab)
  expect lines[..2] == ["ham | 2 | 6", "bread | - | 4"] and meat_in(lines) == ["ham | 2 | 6"]
  expect sum_of_bill(tab) == 34 + (17 * 12 + 1) + 1
}

test "a seed's bill keeps its bacon, whatever the address says of meat" {
  tab = open_page("/?seed=1&meat=no")
  expect tab.count(role(:alert)) == 0
  expect finished_bill(tab)[..2] == ["1 lb tea | 2 | 10", "1 lb bacon | 1 | 8"]
}

test "any other word for meat means unticked, and brings no notice" {
  set_time_limit(2m)
  tab = open_order("hat.0.6")
  lines = finished_bill(tab)
  expect lines.count(line => line.contains(" salmon |") or line.contains(" ham |")) == 2
  for word in ["perhaps", "", "No"] {
    tab.visit("/?order=hat.0.6&meat={word}")
    expect tab.count(role(:alert)) == 0 and finished_bill(tab) == lines
  }
}

test "a bad order keeps its tick, and one that needs meat is never performed without the tick" {
  set_time_limit(2m)
  needs_meat =
    "butter.0.1_tea.0.1_coffee.0.1_biscuits.0.1_cheese.0.1_peaches.0.1_eggs.0.1_cocoa.0.1"
  bad = each("hat.20.0", needs_meat)
  tab = open_tab("/?order={bad}&meat=no")
  for _ in 0..2 {
    expect tab.address().starts_with("/?order={bad}&meat=no&seed=")
    expect tab.has_text(css(".masthead [role=alert]"), "couldn't be read")
    expect tab.is_visible(role(:heading, "Breathtaking bacon"))
    expect tab.texts(css(".bill .serial"))[0].starts_with("No. ")
    tab.reload()
  }
}

test "an unreadable order with a plain ampersand stays whole in the address, and can be mended" {
  set_time_limit(2m)
  typed = "/?order=goose.2.6_boots%20&%20laces.9.9_hat.1.0&meat=no"
  tab = open_page(typed)
  number = tab.address().strip_prefix("{typed}&seed=") else "missing from {tab.address()}"
  prices = tab.texts(css(".price"))
  for _ in 0..2 {
    expect tab.texts(css(".bill .serial")) == ["No. {number}"]
      and tab.texts(css(".price")) == prices
    expect tab.has_text(css(".masthead [role=alert]"), "couldn't be read")
    tab.reload()
  }

  tab.visit(tab.address().replace("%20&%20", "%20%26%20"))
  expect tab.count(role(:alert)) == 0
  expect finished_bill(tab)[..3] == ["goose | 2 | 6", "boots & laces | 9 | 9", "hat | 1 | -"]
}

// Opens a query, and expects the address to have `kept` and the bill's seed, even after a reload.
fn expect_whole_with_seed(query: Str, kept: Str) {
  tab = open_tab("/?{query}")
  (address, numbers) = (tab.address(), tab.texts(css(".bill .serial")))
  added = numbers[0].replace("No. ", "seed=")
  without_seed = address.replace("?{added}&", "?").replace("&{added}", "")
  expect without_seed.replace("%5C", "\\") == "/?{kept}" and address != without_seed
  tab.reload()
  expect tab.address() == address and tab.texts(css(".bill .serial")) == numbers
  expect tab.count(role(:alert)) == 1
  tab.close()
}

// rules/address.tests draws many more, without a browser.
test "whatever an unreadable order has in it, the address keeps it all and gains a seed" {
  set_time_limit(2m)
  odd = scraps.filter(scrap => scrap != "#").join("")
  query = each("order=hat.20.&x", "order={odd}", "order={odd}#{odd}#x", "a=b&order=&%20co.1.0")
  expect_whole_with_seed(query, query)
}

test "an unreadable seed gives way to a good one, and the order beside it is kept" {
  set_time_limit(2m)
  expect_whole_with_seed(
    each(
      "seed=tea&order=a&b.1.0",
      "order=a&b.1.0&seed=",
      "order=a&b.1.0&seed=tea&seed=7",
      "order=a&b.1.0&%73eed",
    ),
    "order=a&b.1.0",
  )
}
