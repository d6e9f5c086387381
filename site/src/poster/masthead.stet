import icons { Icon }
import ../lettering/wood_type { WoodType }
import ../order_form { OrderButton }
import ../performance
import ../ring/acrobats { Penny, Shilling }
import ../ring/pose { Pose }

pub view Masthead() {
  <header class="masthead sunburst">
    if performance.is_order_unreadable {
      <p class="apology" role="alert">
        "The order in this address couldn't be read, so Mr Tupper will perform an ordinary bill."
      </p>
    }
    <p class="billing">"J. Tupper, Family Grocer, presents for one night only"</p>
    <h1 aria-label="The Astounding Final Penny">
      <span class="first-line"><WoodType text="The Astounding" arch={34.0}/></span>
      <span class="second-line"><WoodType text="Final Penny" arch={30.0}/></span>
    </h1>
    <HighWire/>
    <p class="billing promise">"Addition, performed without a net"</p>
    <p class="rates">"Twelve pence (d) make a shilling (s). Twenty shillings make a pound (£)."</p>
    <div class="clear-of-play">
      <div class="row">
        <button class="ticket" on.click={performance.rewind()}>
          <Icon name={icons.arrow_down}/>"Scroll to begin"
        </button>
        <OrderButton/>
      </div>
    </div>
  </header>
}

view HighWire() {
  <svg
    class="high-wire"
    viewBox="-400 0 800 230"
    role="img"
    aria-label="A small penny dances on a wire that two shilling strongmen hold."
  >
    <circle class="halo" cy="108" r="100"/>
    <circle class="halo-lights" cy="108" r="110"/>
    <path class="wire" d="M-243 72L-22 185L243 72"/>
    <Shilling pose={Pose { x: -305.0, y: 126.0, scale: 1.75 }} number={1}/>
    <Shilling pose={Pose { x: 305.0, y: 126.0, scale: 1.75 }} number={1}/>
    <g class="balancing">
      <Penny
        pose={Pose { x: 2.0, y: 117.0, scale: 1.7, flourish: 1.0, stride: 0.8 }}
        number={0}
        is_star={true}
      />
    </g>
  </svg>
}
