import ../rules/wares { Shape }

// Draws a ware about 80 across, centred on the origin.
pub view Goods(shape: Shape) {
  <g class="goods" data-shape={shape.name}>
    match shape {
      :caddy => {
        <path class="teal" d="M-28-18L-17-28H17L28-18V34H-28Z"/>
        <path class="gold" d="M-15-38H15V-28H-15ZM-28 28H28V36H-28ZM0-14L20 5L0 23L-20 5Z"/>
        <circle class="red" cy="5" r="6"/>
      }
      :joint => {
        <path d="M14-20L25-30Q26-42 35-35Q45-30 33-23L22-12Z"/>
        <path class="brown" d="M-32-2Q-14-26 14-24L26-11Q24 18 2 34Z"/>
        <ellipse cx="-15" cy="15" rx="26" ry="19" transform="rotate(46 -15 15)"/>
        <ellipse class="pink" cx="-15" cy="15" rx="19" ry="12" transform="rotate(46 -15 15)"/>
        <circle cx="-15" cy="15" r="4"/>
      }
      :candles => {
        <path d="M-27-8h13V36h-13ZM-7-16h14V36h-14ZM14-8h13V36h-13Z"/>
        <path
          class="red"
          d="M-20-12q-11-6 0-20q10 14 0 20ZM0-20q-11-6 0-22q11 16 0 22ZM20-12q-10-6 0-20q11 14 0 20Z"
        />
        <path class="teal" d="M-29 12H29V22H-29Z"/>
      }
      :sack => {
        <path d="M-12-22L-21-37L-7-34L1-39L9-34L21-37L12-22Q38 0 30 28L34 36H-34L-30 28Q-38 0-12-22Z"/>
        <path class="red" d="M-14-25H14V-19H-14Z"/>
        <path
          class="teal"
          d="M0 26Q-18 22-17 7Q-3 9 0 26Q3 9 17 7Q18 22 0 26ZM0 10Q-11-2 0-11Q11-2 0 10Z"
        />
      }
      :tin => {
        <path class="silver" d="M-28-26V28Q0 44 28 28V-26Z"/>
        <path class="red" d="M-28-15Q0 0 28-15V20Q0 36-28 20Z"/>
        <ellipse class="silver" cy="-26" rx="28" ry="9"/>
        <ellipse cy="10" rx="15" ry="10"/>
      }
      :jar => {
        <path class="brown" d="M-18-22Q-29-16-28-4V28Q-28 36-18 36H18Q28 36 28 28V-4Q29-16 18-22Z"/>
        <path class="red" d="M-20-36H20V-28L28-17L14-20L7-15L0-20L-7-15L-14-20L-28-17L-20-28Z"/>
        <path d="M-17-2H17V24H-17ZM-9 7H9M-6 15H6"/>
      }
      :bottle => {
        <path class="teal" d="M-6-32V-20Q-19-14-19 0V38H19V0Q19-14 6-20V-32Z"/>
        <path class="red" d="M-8-42H8V-31H-8Z"/>
        <path d="M-19 4H19V28H-19ZM-10 12H10M-6 20H6"/>
      }
      :packet => {
        <path d="M-36-10L-20-26H36V12L20 28H-36Z"/>
        <path class="red" d="M-15 28V-10L1-26H15L-1-10V28Z"/>
        <path fill="none" d="M-36-10H20V28M20-10L36-26"/>
      }
      :wedge => {
        <path class="brown" d="M-38-2L14-30Q34-22 38-2Z"/>
        <path d="M-38-2H38V28H-38Z"/>
        <path class="gold" d="M-20 8a5 5 0 1 0 .1 0ZM3 14a4 4 0 1 0 .1 0ZM22 4a6 6 0 1 0 .1 0Z"/>
      }
      :eggs => {
        <path d="M-15-4C-17-44 17-44 15-4ZM-33 8C-40-32-2-34-2 8ZM33 8C40-32 2-34 2 8Z"/>
        <path class="teal" d="M-39 4H39Q36 26 18 30V36H-18V30Q-36 26-39 4Z"/>
      }
      :matchbox => {
        <path d="M-14 0L8-28L13-24L-6 0Z"/>
        <path class="red" d="M10-21Q-4-28 14-46Q28-26 10-21Z"/>
        <path class="teal" d="M-30-6H30V30H-30Z"/>
        <path d="M0-1L22 12L0 25L-22 12Z"/>
      }
      :parcel => {
        <path class="brown-paper" d="M-36-12L-22-26H36V20L22 34H-36Z"/>
        <path fill="none" d="M-36-12H22V34M22-12L36-26M22-12L29 4L36-26"/>
        <path
          class="string"
          d="M-8 34V-12L6-26M-36 12H22L36-2M-1-19C-28-46-30-16-1-19C10-50 32-30-1-19"
        />
        <path d="M1 18H16V28H1Z"/>
      }
    }
  </g>
}
