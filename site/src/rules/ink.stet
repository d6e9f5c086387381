// Says what's written on the bill at any instant. The page writes a row for each entry that's given
// here.
import ./bill { Bill, Line }
import ./cast { Frame, worth }
import ./show { is_honest }

// How much of each part of a line has been written.
pub data Ink { ware: F64 = 1.0, price: F64 = 1.0 }

// `ruled` is how far the pen has got across the page, in ruling off a visitor's order below it.
pub data Entry { line: Line, ink: Ink, ruled: F64 }

pub fn entries_at(bill: Bill, frame: Frame) -> List<Entry> {
  require frame.scene.called() <= bill.lines.size
  claim never panics

  // The lines that have been called are there, in order.
  claim result.size == frame.scene.called()
  claim every at, entry in result { entry.line == bill.lines[at] }

  // A price has ink if it's in the ring, and none if it isn't.
  claim every at, entry in result {
    if at < frame.scene.priced { entry.ink.price > 0.0 } else { entry.ink.price == 0.0 }
  }

  // A ware is written during its call, and is finished by the time that its price runs in.
  claim every at, entry in result {
    if at < frame.scene.priced or frame.progress == 1.0 { entry.ink.ware == 1.0 }
  }

  // Once its performers have run in, a line is written in full.
  claim if frame.scene.move != :enter {
    every entry in result[..frame.scene.priced] { entry.ink.ware == 1.0 and entry.ink.price == 1.0 }
  }

  called = frame.scene.called()
  List.filled_by(called, at => Entry {
    line: bill.lines[at],
    ink: if at == called - 1 { ink_on_last_line(frame) } else { Ink {} },
    ruled: if bill.is_ruled_off_after(at + 1) { ruling_below(at + 1, frame) } else { 0.0 },
  })
}

fn ruling_below(lines: Int, frame: Frame) -> F64 {
  if frame.scene.called() > lines { return 1.0 }
  if frame.scene.move == :rule_off { min(1.0, 2.0 * frame.progress) } else { 0.0 }
}

fn ink_on_last_line(frame: Frame) -> Ink {
  match frame.scene.move {
    :call | :remember => Ink { ware: min(1.0, 1.5 * frame.progress), price: 0.0 }
    // Performers count from their first step, so the pen is already on the paper.
    :enter => Ink { price: min(1.0, 0.1 + 1.8 * frame.progress) }
    else => Ink {}
  }
}

// The running total is the sum of the prices that have any ink.
pub spec fn running_total(entries: [Entry]) -> Int {
  entries.sum(entry => if entry.ink.price > 0.0 { Int(entry.line.price) } else { 0 })
}

pub proof fn cast_is_worth_the_inked_prices(frame: Frame, bill: Bill) {
  require is_honest(frame.scene, bill)
  claim worth(frame.cast()) == running_total(entries_at(bill, frame))
}
