import site
import ./paper { Paper }
import ./performance
import ./poster/masthead { Masthead }
import ./ring/stage { Stage }
import ./rules/timeline

const config = site.Config { base: "./" }

view Page() {
  <main class="poster light">
    <Masthead/>
    <div id="show">
      <div id="pinned">
        <div class="ring"><Stage frame={performance.frame}/></div>
        <div class="bill">
          <Paper bill={performance.bill} number={performance.seed} frame={performance.frame}/>
        </div>
      </div>
      <div style.height="{performance.scenes.sum(scene => Int(timeline.length(scene)))}svh"></div>
    </div>
  </main>
}
