import test_tabs { BrowserTab, css, open_tab, wait }
import ./rules/bill { Bill }
import ./rules/order { Order }
import ./rules/show { Move, Scene, scenes_of }
import ./rules/timeline

// Most tests watch seed 1, whose first prices are 2s 10d, 1s 8d and 9d, and which has 16 lines.
pub fn open_show(seed: Int = 1) -> BrowserTab {
  tab = open_tab("/?seed={seed}")
  tab.set_frame_rate(10)
  tab
}

// Opens an order that's in its form for the address, and returns its scenes too.
pub fn open_order(text: Str, is_meatless: Bool = false) -> (BrowserTab, List<Scene>) {
  tick = if is_meatless { "&meat=no" } else { "" }
  tab = open_tab("/?order={text.percent_encode()}{tick}")
  tab.set_frame_rate(10)
  order = Order.decode(text)?.with_tick(is_meatless) else panic("that order is refused")
  (tab, scenes_of(Bill.for_order(order)))
}

// Scrolls to the first scene with this move and this many lines priced, and lets the ring catch up.
pub fn scroll_to(tab: BrowserTab, move: Move, priced: Int, progress: F64 = 0.5, seed: Int = 1) {
  scroll_through(tab, scenes_of(Bill(seed)), move, priced, progress: progress)
}

pub fn scroll_through(
  tab: BrowserTab,
  scenes: [Scene],
  move: Move,
  priced: Int,
  progress: F64 = 0.5,
) {
  at = scenes.find_where(scene => scene.move == move and scene.priced == priced)
    else panic("no such scene")
  scroll(tab, distance_to(tab, scenes, at, progress))
}

// Returns how many pixels there are to scroll, to be this far through a scene.
pub fn distance_to(tab: BrowserTab, scenes: [Scene], at: Int, progress: F64) -> F64 {
  lengths = scenes.map(scene => F64(timeline.length(scene)))
  windows = (lengths[..at].sum() + progress * lengths[at]) / 100.0
  tab.bounding_box(css("#show")).y + windows * tab.bounding_box(css("#pinned")).height
}

pub fn scroll(tab: BrowserTab, pixels: F64, pause: Duration = 3s) {
  tab.scroll_by(css("html"), 0.0, pixels.round())
  wait(pause)
}

// Counts the elephants, strongmen and pennies that are drawn in the ring.
pub fn head_count(tab: BrowserTab) -> (Int, Int, Int) {
  (
    tab.count(css(".stage .pound")),
    tab.count(css(".stage .shilling")),
    tab.count(css(".stage .penny")),
  )
}

// Reads the handwriting along one row of the bill.
pub fn writing_in(tab: BrowserTab, row: Str) -> List<Text> {
  List
    .filled_by(4, column => css(".bill {row} > :nth-child({column + 1}) .handwriting"))
    .filter(cell => tab.count(cell) > 0)
    .map(cell => tab.name_of(cell))
}

// Reads the whole bill, which this scrolls to the end to finish.
pub fn finished_bill(tab: BrowserTab) -> List<Text> {
  scroll(tab, 999_999.0)
  List.filled_by(
    tab.count(css(".bill .entry")),
    row => writing_in(tab, ".entry:nth-child({row + 1})").join(" | "),
  )
}

// Picks out the lines of a finished bill that have meat or fish.
pub fn meat_in(lines: [Text]) -> List<Text> {
  wares: List<Text> = ["bacon", "ham", "salmon", "sardines"]
  lines.filter(line => wares.any(ware => line.contains("{ware} |")))
}

pub fn scoreboard(tab: BrowserTab) -> Text {
  units: List<Text> = ["pounds", "shillings", "pence"]
  units.map(unit => tab.name_of(css("[data-unit={unit}] .wood-type"))).join(" ")
}
