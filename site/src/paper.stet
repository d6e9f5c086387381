// The handwritten bill.
import ./lettering/handwriting { Handwriting }
import ./rules/bill { Bill, Line }
import ./rules/cast { Frame }
import ./rules/money { pence_per_shilling }

pub view Paper(bill: Bill, number: Int, frame: Frame, can_fold: Bool = false) {
  called = frame.scene.called()
  company = frame.company()

  <section class="paper" class.folding={can_fold} aria-label="The bill">
    <header>
      <p class="shop">"J. Tupper"</p>
      <p class="trade">"Family Grocer & Tea Dealer"</p>
      <p class="customer">
        "Sold to" <Handwriting text="Mrs Pym"/> <span class="serial">"No. {number}"</span>
      </p>
    </header>
    <div class="ruled heads" aria-hidden="true">
      <span>"Goods"</span><span>"£"</span><span>"s"</span><span>"d"</span>
    </div>
    <ol>
      for at, line in bill.lines key at {
        if at < called {
          <Entry line={line} ink={if at == called - 1 { ink_on_last_line(frame) } else { Ink {} }}/>
        } else {
          <li class="ruled blank" aria-hidden="true">
            for _ in 0..4 { <span></span> }
          </li>
        }
      }
    </ol>
    // A column is carried when the ring carries it, so for a moment the pence may be twelve or
    // more.
    <div class="ruled total">
      <span>
        <Handwriting text={if company.pounds > 0 { "total" } else { "so far" }}/>
      </span>
      <Figure count={company.pounds} unit="pounds"/>
      <Figure count={company.shillings()} unit="shillings"/>
      <Figure count={company.pence()} unit="pence"/>
    </div>
    if frame.scene.move == :ovation and frame.progress > 0.3 {
      <p class="stamp">"Paid" <small>"with thanks"</small></p>
    }
  </section>
}

// How much of each part of a line has been written.
data Ink { ware: F64 = 1.0, price: F64 = 1.0 }

fn ink_on_last_line(frame: Frame) -> Ink {
  match frame.scene.move {
    :call | :remember => Ink { ware: min(1.0, 1.5 * frame.progress), price: 0.0 }
    :enter => Ink { price: min(1.0, 2.0 * frame.progress) }
    else => Ink {}
  }
}

view Entry(line: Line, ink: Ink) {
  <li class="ruled entry">
    <span><Handwriting text="{line.ware.measure} {line.ware.name}" written={ink.ware}/></span>
    <span></span>
    <Figure count={line.price / pence_per_shilling} unit="shillings" written={ink.price}/>
    <Figure count={line.price % pence_per_shilling} unit="pence" written={ink.price}/>
  </li>
}

view Figure(count: Int, unit: Str, written: F64 = 1.0) {
  <span role="group" aria-label={unit}>
    if written > 0.0 {
      <Handwriting text={if count == 0 { "-" } else { "{count}" }} written={written}/>
    }
  </span>
}
