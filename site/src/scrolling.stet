// Reads and moves the scroll bar. The poster's length follows the window's height, so distances
// here are in windows. A distance in pixels would be another part of the show after a resize.
import page { Rect }

// The show runs from 0 to `end`, which is for as long as the ring is pinned to the window.
pub data Place { windows: F64, end: F64, window_height: F64, is_at_top: Bool }

pub fn Place.fraction(self) -> F64 { @windows / @end }

pub fn Place.pixels_from(self, windows: F64) -> F64 { (@windows - windows).abs() * @window_height }

// A browser may round a box's height differently as it scrolls, which mustn't count.
pub fn Place.is_resized_since(self, earlier: Place) -> Bool {
  (@window_height - earlier.window_height).abs() > 0.1
}

pub fn place() -> Place {
  show = box("#show")

  // In a hidden frame everything measures 0, which won't do as a divisor.
  window_height = max(1.0, box("#pinned").height)
  end = max(1.0, show.height / window_height - 1.0)
  Place { windows: -show.y / window_height, end, window_height, is_at_top: box("html").y >= 0.0 }
}

pub fn go_to(windows: F64) {
  top = box("#show").y - box("html").y + windows * box("#pinned").height
  Window.scroll("html", 0, top.round().to_int_clamped())
}

fn box(selector: Str) -> Rect { page.rect(selector) else panic("the poster has been drawn") }
