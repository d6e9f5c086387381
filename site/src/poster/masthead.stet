import ../lettering/wood_type { WoodType }

pub view Masthead() {
  <header class="masthead sunburst">
    <p class="billing">"J. Tupper, Family Grocer, presents for one night only"</p>
    <h1 aria-label="The Astounding Final Penny">
      <span class="first-line"><WoodType text="The Astounding" arch={34.0}/></span>
      <span class="second-line"><WoodType text="Final Penny" arch={30.0}/></span>
    </h1>
    <p class="billing promise">"Addition, performed without a net"</p>
    <p class="rates">"Twelve pence make a shilling. Twenty shillings make a pound."</p>
  </header>
}
