// The handwritten bill.
import ./lettering/handwriting { Handwriting }
import ./rules/bill { Bill, Line }
import ./rules/cast { Frame }
import ./rules/ink { Ink, entries_at }
import ./rules/money { pence_per_shilling }

// A visitor's own bill has no number.
pub view Paper(bill: Bill, number: Int?, frame: Frame, can_fold: Bool = false) {
  entries = entries_at(bill, frame)
  company = frame.company()

  <section class="paper" class.folding={can_fold} aria-label="The bill">
    <header>
      <p class="shop">"J. Tupper"</p>
      <p class="trade">"Family Grocer & Tea Dealer"</p>
      <p class="customer">
        "Sold to" <Handwriting text="Mrs Pym"/>
        <span class="serial">
          {if number is some(serial) { "No. {serial}" } else { "To order" }}
        </span>
      </p>
    </header>
    <div class="ruled heads" aria-hidden="true">
      <span>"Goods"</span><span>"£"</span><span>"s"</span><span>"d"</span>
    </div>
    <ol>
      for at in 0..bill.lines.size {
        if entries.get(at) is some(entry) {
          <Entry
            line={entry.line}
            ink={entry.ink}
            ruled={entry.ruled}
            is_earlier={at < entries.size - 2}
          />
        } else {
          <li class="ruled blank" aria-hidden="true">
            for _ in 0..4 { <span></span> }
          </li>
        }
      }
    </ol>
    // A column is carried when the ring carries it, so for a moment the pence may be twelve or
    // more.
    <div class="ruled total">
      <span>
        <Handwriting text={if company.pounds > 0 { "total" } else { "so far" }}/>
      </span>
      <Figure count={company.pounds} unit="pounds"/>
      <Figure count={company.shillings()} unit="shillings"/>
      <Figure count={company.pence()} unit="pence"/>
    </div>
    if frame.scene.move == :ovation and frame.progress > 0.3 {
      <p class="stamp">"Paid" <small>"with thanks"</small></p>
    }
  </section>
}

// A folded bill hides the lines that are earlier than its last two.
view Entry(line: Line, ink: Ink, ruled: F64, is_earlier: Bool) {
  <li class="ruled entry" class.earlier={is_earlier}>
    <span><Handwriting text={line.item.as_written()} written={ink.ware}/></span>
    <span></span>
    <Figure count={line.price / pence_per_shilling} unit="shillings" written={ink.price}/>
    <Figure count={line.price % pence_per_shilling} unit="pence" written={ink.price}/>
    if ruled > 0.0 { <hr style.width="{100.0 * ruled}%"/> }
  </li>
}

view Figure(count: Int, unit: Str, written: F64 = 1.0) {
  <span role="group" aria-label={unit}>
    if written > 0.0 {
      <Handwriting text={if count == 0 { "-" } else { "{count}" }} written={written}/>
    }
  </span>
}
