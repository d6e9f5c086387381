// The page's state, which is the seed or the order in its address, and how far the show has got.
import router
import ./rules/address
import ./rules/bill { Bill }
import ./rules/order { Order }
import ./rules/show { scenes_of }
import ./rules/timeline
import ./scrolling

// This is used if the address has no seed, or one that isn't a whole number.
var spare_seed = random_seed()

// The scroll bar sets the target, and the playhead glides after it.
var scrolled = 0.0
var playhead = 0.0
live target = timeline.playhead_at(@scenes, @scrolled)

live request = address.read(name => router.query(name))
pub live seed = @request.seed else @spare_seed
pub live order = @request.order
pub live is_order_unreadable = @request.is_order_unreadable

pub live bill = if @order is some(order) { Bill.for_order(order) } else { Bill(@seed) }
pub live serial = if @order is none { some(@seed) } else { none }
pub live scenes = scenes_of(@bill)
pub live frame = timeline.frame_at(@scenes, @playhead)
pub live final_frame = timeline.frame_at(@scenes, F64(@scenes.size))

fn random_seed() -> Int { 1 + Random.below(9999) }

pub fn take_another_bill() {
  var next = random_seed()
  while next == @seed { next = random_seed() }
  router.step(address.of_seed(next))
  rewind()
}

pub fn take_order(new_order: Order) {
  router.step(address.of_order(new_order))
  rewind()
}

// Cuts to the empty ring. The focus goes too, so that the keys scroll on from there.
pub fn rewind() {
  @scrolled = 0.0
  @playhead = 0.0
  Window.focus("show")
  Window.scroll_to("show")
}

// With the seed in the address, a reload or a link shows the same bill. An unreadable order is left
// there, so that its notice stays up and it can be mended.
task show_seed_in_address {
  run while @request.seed is none and @order is none

  if @is_order_unreadable {
    router.replace(address.of_unreadable_order(router.url, @spare_seed))
  } else {
    router.replace(address.of_seed(@spare_seed))
  }
}

task follow_scrolling {
  // Another bill changes the poster's height, which may happen without any scrolling.
  restart on @bill

  await next_draw()
  var latest = scrolling.place(), chosen = latest
  loop {
    @scrolled = chosen.fraction()
    await Window.wait_for(["scroll", "resize"])
    earlier = latest
    latest = scrolling.place()

    // The poster stretches with the window, while the browser keeps its place in pixels.
    if latest.is_resized_since(earlier) {
      scrolling.return_to(chosen)
    } else if not latest.is_return_to(chosen) {
      chosen = latest
    }
  }
}

task glide {
  run while @playhead != @target

  var last_frame = await Window.next_frame()
  loop {
    now = await Window.next_frame()
    seconds = min(now - last_frame, 100.0) / 1000.0
    last_frame = now
    is_still = Window.matches_media("(prefers-reduced-motion: reduce)")
    @playhead = if is_still { @target } else { timeline.glide(@playhead, @target, seconds) }
  }
}
