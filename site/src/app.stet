import site
import ./autoplay { PlayButton }
import ./order_form { OrderDialog }
import ./paper { Paper, is_long }
import ./performance
import ./poster/encore { Encore }
import ./poster/masthead { Masthead }
import ./poster/playbill { Playbill }
import ./ring/stage { Stage }

const config = site.Config { base: "./" }

view Page() {
  <main class="poster light" on.keydown={autoplay.hear_key(event.key)}>
    <Masthead/>
    <div id="show" tabindex="-1">
      <PlayButton/>
      <div id="pinned">
        <div class="ring"><Stage bill={performance.bill} frame={performance.frame}/></div>
        <div class="bill" class.long={is_long(performance.bill)}>
          <Paper
            bill={performance.bill}
            number={performance.serial}
            can_fold={true}
            frame={performance.frame}
          />
        </div>
      </div>
      <div class="playbill"><Playbill bill={performance.bill} scenes={performance.scenes}/></div>
    </div>
    <Encore/>
    <OrderDialog/>
  </main>
}
