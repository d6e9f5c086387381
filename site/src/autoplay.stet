// A button that does the scrolling for you, until you take over.
import icons { Icon }
import ./scrolling

const windows_a_second = 0.42

var is_playing = false

// app.css puts it in its corner.
pub view PlayButton() {
  <button class="ticket play" on.click={@is_playing = not @is_playing}>
    <Icon name={if @is_playing { icons.pause } else { icons.play }}/>
    <span>
      if @is_playing { "Pause" } else { "Play" }
    </span>
  </button>
}

pub fn stop() { @is_playing = false }

// Space and Enter are left alone, since they press the button.
pub fn hear_key(key: Str) {
  if key is "ArrowUp" | "ArrowDown" | "PageUp" | "PageDown" | "Home" | "End" | "Escape" { stop() }
}

task scroll_onward {
  run while @is_playing

  var place = scrolling.place()
  is_under_way = 0.0 < place.windows < place.end and place.pixels_from(place.end) > 2.0
  var windows = if is_under_way { place.windows } else { 0.0 }
  var last_frame = await Window.next_frame()
  while windows < place.end {
    scrolling.go_to(windows)
    earlier = place
    now = await Window.next_frame()
    place = scrolling.place()

    // If the page isn't where it was put, and wasn't resized, someone has dragged the scroll bar.
    if not place.is_resized_since(earlier) and place.pixels_from(windows) > 3.0 { return stop() }
    windows += windows_a_second * min(now - last_frame, 250.0) / 1000.0
    last_frame = now
  }

  scrolling.go_to(place.end)
  stop()
}

task give_way {
  run while @is_playing

  await Window.wait_for(["wheel", "touchmove"])
  stop()
}
