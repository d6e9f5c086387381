// A button that does the scrolling for you, until you take over.
import icons { Icon }
import page

const windows_a_second = 0.42

var is_playing = false

pub view PlayButton() {
  <button class="ticket" on.click={@is_playing = not @is_playing}>
    <Icon name={if @is_playing { icons.pause } else { icons.play }}/>
    <span>
      if @is_playing { "Pause" } else { "Play" }
    </span>
  </button>
}

pub fn stop() { @is_playing = false }

// Space and Enter are left alone, since they press the button.
pub fn hear_key(key: Str) {
  if key is "ArrowUp" | "ArrowDown" | "PageUp" | "PageDown" | "Home" | "End" | "Escape" { stop() }
}

task scroll_onward {
  run while @is_playing

  show = page.rect("#show") else return
  pinned = page.rect("#pinned") else return
  start = scroll_top() + show.y
  end = start + show.height - pinned.height
  var top = if start < scroll_top() < end - 2.0 { scroll_top() } else { start }
  var last_frame = await Window.next_frame()
  while top < end {
    Window.scroll("html", 0, top.to_int_clamped())
    now = await Window.next_frame()

    // If the page isn't where it was put, someone has dragged the scroll bar.
    if (scroll_top() - top).abs() > 3.0 { return stop() }
    top += windows_a_second * pinned.height * min(now - last_frame, 250.0) / 1000.0
    last_frame = now
  }

  Window.scroll("html", 0, end.to_int_clamped())
  stop()
}

task give_way {
  run while @is_playing

  await Window.wait_for(["wheel", "touchmove"])
  stop()
}

fn scroll_top() -> F64 { page.rect("html").map(root => -root.y) else 0.0 }
