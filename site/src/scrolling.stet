// Reads and moves the scroll bar. The poster's length follows the window's height, so distances
// here are in windows. A distance in pixels would be another part of the show after a resize.
import page { Rect }

// The show runs from 0 to `end`, which is for as long as the ring is pinned to the window.
pub data Place {
  windows: F64,
  end: F64,
  width: F64,
  window_height: F64,
  is_at_top: Bool,
  is_at_foot: Bool,
}

pub fn Place.fraction(self) -> F64 { @windows / @end }

pub fn Place.pixels_from(self, windows: F64) -> F64 { (@windows - windows).abs() * @window_height }

// A browser may round a box's height differently as it scrolls, which mustn't count. The width
// counts since it changes the title's height, and so where the show begins.
pub fn Place.is_resized_since(self, earlier: Place) -> Bool {
  (@window_height - earlier.window_height).abs() > 0.1 or (@width - earlier.width).abs() > 0.1
}

// `return_to` rounds to a pixel. If that counted as scrolling, it could change the scene.
pub fn Place.is_return_to(self, earlier: Place) -> Bool {
  @is_resized_since(earlier) and @pixels_from(earlier.fraction() * @end) < 1.0
}

pub fn place() -> Place {
  (show, poster) = (box("#show"), box("html"))

  // In a hidden frame everything measures 0, which won't do as a divisor.
  window_height = max(1.0, box("#pinned").height)
  end = max(1.0, show.height / window_height - 1.0)
  Place {
    windows: -show.y / window_height,
    end,
    width: poster.width,
    window_height,
    is_at_top: poster.y >= 0.0,
    is_at_foot: poster.y + poster.height < F64(Window.size().1) + 1.0,
  }
}

pub fn go_to(windows: F64) {
  top = box("#show").y - box("html").y + windows * box("#pinned").height
  Window.scroll("html", 0, top.round().to_int_clamped())
}

// Goes back to a place that was measured in a window of another size.
pub fn return_to(earlier: Place) {
  if earlier.is_at_top { return }
  if earlier.is_at_foot {
    return Window.scroll("html", 0, box("html").height.to_int_clamped())
  }

  go_to(earlier.fraction() * place().end)
}

pub fn box(selector: Str) -> Rect { page.rect(selector) else panic("the poster has been drawn") }
