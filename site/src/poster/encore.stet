import ../autoplay
import ../lettering/wood_type { WoodType }
import ../order_form { OrderButton }
import ../paper { Paper }
import ../performance

pub view Encore() {
  <footer class="encore sunburst">
    <div class="receipt">
      <Paper bill={performance.bill} number={performance.serial} frame={performance.final_frame}/>
    </div>
    <p class="billing">"{performance.bill.lines.size} purchases, one elephant"</p>
    <h2><WoodType text="Encore!" arch={14.0}/></h2>
    <p class="notice">
      if performance.serial is some(number) {
        "That was bill No. {number}. Mrs Pym brings a different list to every performance, "
      } else {
        "That was your own bill, and its address will show it to a friend. Mrs Pym attends every "
        "performance, "
      }
      "and has never once remembered the matches in time."
    </p>
    <div class="clear-of-play">
      <div class="row">
        <button
          class="ticket"
          on.click={
            autoplay.stop()
            performance.take_another_bill()
          }
        >
          "Another bill"
        </button>
        <button
          class="ticket"
          on.click={
            autoplay.stop()
            performance.rewind()
          }
        >
          "The same again"
        </button>
        <OrderButton/>
      </div>
    </div>
    <p class="billing">"No pennies were dropped in the making of this sum"</p>
  </footer>
}
