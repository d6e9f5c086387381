// What the page tests share. Each other file here has the tests of one subject.
import test_tabs { BrowserTab, css, open_blank_tab, open_tab, wait }
import ../rules/address { decode }
import ../rules/bill { Bill }
import ../rules/show { Move, Scene, scenes_of }
import ../rules/timeline

pub const goose = "goose.12.6_plum pudding.3.9_1 lb tea.2.8"

pub fn open_page(address: Str, browser: Str = "tab") -> BrowserTab {
  tab = open_tab(address, browser: browser)
  tab.set_frame_rate(10)
  tab
}

// Most tests watch seed 1, whose first prices are 2s 10d, 1s 8d and 9d, and which has 16 lines.
pub fn open_show(seed: Int = 1) -> BrowserTab { open_page("/?seed={seed}") }

// Opens a good order that's in its form for the address.
pub fn open_order(text: Str, is_meatless: Bool = false) -> BrowserTab {
  tick = if is_meatless { "&meat=no" } else { "" }
  tab = open_page("/?order={text.percent_encode()}{tick}")
  expect tab.texts(css(".bill .serial")) == ["To order"]
  tab
}

pub fn open_on_touch_screen(address: Str, width: Int, height: Int) -> BrowserTab {
  tab = open_blank_tab()
  tab.add_touch_screen()
  tab.resize(width, height)
  tab.visit(address)
  tab
}

// Returns the scenes that the tab's address calls for. It doesn't ask the page, which may be wrong.
pub fn scenes_in(tab: BrowserTab) -> List<Scene> {
  address = tab.address()
  if address.strip_prefix("/?seed=")?.to_int() is some(seed) { return scenes_of(Bill(seed)) }

  (text, tick) = (address.strip_prefix("/?order=") else panic("that's no bill")).cut('&')
  order = decode(text.percent_decode() else panic("that's not text"))?.with_tick(tick == "meat=no")
  scenes_of(Bill.for_order(order else panic("that order is refused")))
}

// Scrolls to the first scene with this move and this many lines priced, and lets the ring catch up.
pub fn scroll_to(tab: BrowserTab, move: Move, priced: Int, progress: F64 = 0.5) {
  scenes = scenes_in(tab)
  at = scenes.find_where(scene => scene.move == move and scene.priced == priced)
    else panic("no such scene")
  scroll(tab, distance_to(tab, scenes, at, progress))
}

// Returns how many pixels there are to scroll, to be this far through a scene.
pub fn distance_to(tab: BrowserTab, scenes: [Scene], at: Int, progress: F64) -> F64 {
  lengths = scenes.map(scene => F64(timeline.length(scene)))
  windows = (lengths[..at].sum() + progress * lengths[at]) / 100.0
  tab.bounding_box(css("#show")).y + windows * tab.bounding_box(css("#pinned")).height
}

pub fn scroll(tab: BrowserTab, pixels: F64, pause: Duration = 3s) {
  tab.scroll_by(css("html"), 0.0, pixels.round())
  wait(pause)
}

// Counts the elephants, strongmen and pennies that are drawn in the ring.
pub fn head_count(tab: BrowserTab) -> (Int, Int, Int) {
  (
    tab.count(css(".stage .pound")),
    tab.count(css(".stage .shilling")),
    tab.count(css(".stage .penny")),
  )
}

// Reads the handwriting along one row of the bill.
pub fn writing_in(tab: BrowserTab, row: Str) -> List<Text> {
  List
    .filled_by(4, column => css(".bill {row} > :nth-child({column + 1}) .handwriting"))
    .filter(cell => tab.count(cell) > 0)
    .map(cell => tab.name_of(cell))
}

// Reads the whole bill, which this scrolls to the end to finish.
pub fn finished_bill(tab: BrowserTab) -> List<Text> {
  scroll(tab, 999_999.0)
  List.filled_by(
    tab.count(css(".bill .entry")),
    row => writing_in(tab, ".entry:nth-child({row + 1})").join(" | "),
  )
}

// Picks out the lines of a finished bill that have meat or fish.
pub fn meat_in(lines: [Text]) -> List<Text> {
  wares: List<Text> = ["bacon", "ham", "salmon", "sardines"]
  lines.filter(line => wares.any(ware => line.contains("{ware} |")))
}

pub fn scoreboard(tab: BrowserTab) -> Text {
  units: List<Text> = ["pounds", "shillings", "pence"]
  units.map(unit => tab.name_of(css("[data-unit={unit}] .wood-type"))).join(" ")
}

// Adds up the prices that are written on the bill, as a suspicious customer would.
pub fn sum_of_bill(tab: BrowserTab) -> Int {
  var sum = 0
  for row in 1..=tab.count(css(".bill .entry")) {
    if writing_in(tab, ".entry:nth-child({row})") is [_, shillings, pence] {
      sum += 12 * figure(shillings) + figure(pence)
    }
  }

  sum
}

fn figure(writing: Str) -> Int {
  if writing == "-" { 0 } else { writing.to_int() else panic("that's not a figure") }
}

pub fn cry(tab: BrowserTab) -> Text { tab.texts(css(".grocer text")).join(" ") }

// These are the buttons that open the form.
pub const at_title = css(".masthead button:last-child")
pub const at_encore = css(".encore button:last-child")

pub fn write(tab: BrowserTab, lines: [(Text, Text, Text)]) {
  for at, line in lines {
    if tab.count(css("dialog li")) == at { tab.click("Add a line") }
    tab.type("Line {at + 1} name", line.0)
    tab.type("Line {at + 1} shillings", line.1)
    tab.type("Line {at + 1} pence", line.2)
  }
}

pub fn typed(tab: BrowserTab) -> List<(Text, Text, Text)> {
  List.filled_by(
    tab.count(css("dialog li")),
    at => (
      tab.value("Line {at + 1} name"),
      tab.value("Line {at + 1} shillings"),
      tab.value("Line {at + 1} pence"),
    ),
  )
}

pub fn shown_total(tab: BrowserTab) -> Text { tab.texts(css(".tally")).join("") }

pub fn expect_empty_ring(tab: BrowserTab) {
  wait(1s)
  expect tab.count(css("dialog")) == 0 and head_count(tab) == (0, 0, 0)
  expect tab.bounding_box(css("#show")).y.abs() < 1.0 and tab.is_focused(css("#show"))
}
