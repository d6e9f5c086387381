import site
import ./autoplay { PlayButton }
import ./order_form { OrderDialog }
import ./paper { Paper }
import ./performance
import ./poster/encore { Encore }
import ./poster/masthead { Masthead }
import ./poster/playbill { Playbill }
import ./ring/stage { Stage }

const config = site.Config { base: "./" }

view Page() {
  // No seed's bill has more than 19 lines, but a visitor's may have 27, and needs a taller window.
  live is_bill_long = performance.bill.lines.size > 19

  <main
    class="poster light"
    class.long-bill={@is_bill_long}
    on.keydown={autoplay.hear_key(event.key)}
  >
    <Masthead/>
    <div id="show" tabindex="-1">
      <PlayButton/>
      <div id="pinned">
        <div class="ring"><Stage bill={performance.bill} frame={performance.frame}/></div>
        <div class="bill">
          <Paper
            bill={performance.bill}
            number={performance.serial}
            can_fold={true}
            frame={performance.frame}
          />
        </div>
      </div>
      <div class="playbill"><Playbill bill={performance.bill} scenes={performance.scenes}/></div>
    </div>
    <Encore/>
    <OrderDialog/>
  </main>
}
