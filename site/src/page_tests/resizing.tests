// The show keeps its place when the window changes size.
import test_tabs { css, role, wait }
import ../rules/show { Move }
import ./helpers { head_count, open_show, scoreboard, scroll, scroll_to, writing_in }

with test_tabs

test "a shorter window doesn't move the show on" {
  tab = open_show()
  tab.resize(1280, 800)
  scroll_to(tab, :call, 9)
  tab.resize(1280, 600)
  wait(3s)
  expect head_count(tab) == (0, 11, 11)
}

test "a pause at the end of a call is kept when the layout changes, or just the width" {
  set_time_limit(2m)
  tab = open_show()
  tab.resize(1440, 900)
  scroll_to(tab, :call, 14, progress: 0.99)
  for (width, height) in [(683, 650), (280, 480), (1440, 900), (470, 480), (900, 480)] {
    tab.resize(width, height)
    wait(3s)
    expect head_count(tab) == (0, 18, 10) and scoreboard(tab) == "0 18 10"
    expect writing_in(tab, ".total") == ["so far", "-", "18", "10"]
  }
}

test "the show keeps its place through any change of window" {
  set_time_limit(3m)
  tab = open_show()
  tab.set_reduced_motion(true)
  for (move, priced) in [
    (Move.overture, 0),
    (:pose, 1),
    (:pose, 9),
    (:ladder, 16),
    (:ovation, 16),
  ] {
    scroll_to(tab, move, priced)
    words = tab.texts(css(".stage"))
    for (width, height) in [(390, 800), (844, 390), (1920, 1080), (1000, 1080), (1280, 701)] {
      tab.resize(width, height)
      wait(500ms)
      expect tab.texts(css(".stage")) == words and tab.bounding_box(css("#pinned")).y == 0.0
    }
  }
}

test "however a window is dragged about, the show doesn't move by a pixel" {
  set_time_limit(3m)
  (move, priced, progress) = each((Move.call, 14, 0.998), (Move.mount, 15, 0.004))
  tab = open_show()
  tab.set_reduced_motion(true)
  scroll_to(tab, move, priced, progress: progress)
  (company, top) = (head_count(tab), tab.bounding_box(css("#show")).y)

  // The width and the height change in turn.
  for step in 0..24 {
    tab.resize(280 + step / 2 * 173 % 700, 320 + (step + 1) / 2 * 89 % 400)
    wait(300ms)
    expect head_count(tab) == company
  }

  tab.resize(1280, 800)
  wait(300ms)
  expect tab.bounding_box(css("#show")).y == top
}

test "the encore's buttons stay in view when the whole bill appears above them" {
  set_time_limit(2m)
  tab = open_show()
  scroll(tab, 99_999.0)
  for (width, height) in [(390, 800), (1280, 800), (512, 510), (480, 320), (280, 480)] {
    tab.resize(width, height)
    wait(500ms)
    expect 0.0 <= tab.bounding_box("Another bill").y < F64(height)
  }
}

test "the title and the encore stay in view through any change of window" {
  set_time_limit(2m)
  (pixels, heading) = each((0.0, "The Astounding Final Penny"), (99_999.0, "Encore!"))
  tab = open_show()
  scroll(tab, pixels)
  for (width, height) in [(1920, 1080), (1280, 800), (1280, 600), (1280, 1000)] {
    tab.resize(width, height)
    wait(500ms)
    expect 0.0 <= tab.bounding_box(role(:heading, heading)).y < F64(height)
  }
}
