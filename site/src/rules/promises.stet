// What a visitor is promised, from any bill and the scroll bar to the lists that the page draws.
// These make the same calls as performance.stet, and require nothing of a bill or a scene, so they
// hold for every seed and every order.
import ./bill { Bill }
import ./cast { Frame, Role, worth }
import ./company { Company }
import ./ink { cast_is_worth_the_inked_prices, entries_at, running_total }
import ./show { scenes_of }
import ./timeline { frame_at, playhead_at, shows_the_scene_scrolled_to }

// This holds at any playhead, and so all through a glide in either direction.
pub proof fn is_never_a_penny_out(bill: Bill, playhead: F64) {
  require not playhead.is_nan()

  spec frame = frame_at(scenes_of(bill), playhead)
  claim worth(frame.cast()) == running_total(entries_at(bill, frame))

  cast_is_worth_the_inked_prices(frame, bill)
}

spec fn frame_scrolled_to(bill: Bill, fraction: F64) -> Frame {
  scenes = scenes_of(bill)
  frame_at(scenes, playhead_at(scenes, fraction))
}

// Wherever scrolling stops, no price is half in the ring or half written.
pub proof fn adds_up_at_every_pause(bill: Bill, fraction: F64) {
  spec frame = frame_scrolled_to(bill, fraction)
  spec entries = entries_at(bill, frame)
  claim frame.scene.move != :enter
  claim every entry in entries { entry.ink.price == 0.0 or entry.ink.price == 1.0 }
  claim worth(frame.cast()) == running_total(entries)

  cast_is_worth_the_inked_prices(frame, bill)
}

pub proof fn starts_with_nothing(bill: Bill, fraction: F64) {
  require -1e9 <= fraction <= 0.0

  spec frame = frame_scrolled_to(bill, fraction)
  claim frame.company() == Company {} and entries_at(bill, frame).is_empty()

  shows_the_scene_scrolled_to(scenes_of(bill), fraction, 0)
}

pub proof fn ends_with_the_elephant(bill: Bill, fraction: F64) {
  require 1.0 <= fraction <= 1e9

  spec frame = frame_scrolled_to(bill, fraction)
  claim frame.company() == Company { pounds: 1 }
  claim entries_at(bill, frame).size == bill.lines.size

  shows_the_scene_scrolled_to(scenes_of(bill), fraction, scenes_of(bill).size - 1)
}
