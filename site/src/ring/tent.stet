// The scenery, which never moves.

pub view Backdrop() {
  <rect class="canvas" width="800" height="900"/>
  <g class="stripes">
    for stripe in -8..=8 { <path d="M400-160L{360 + stripe * 160} 720h80Z"/> }
  </g>
  <ellipse class="curb" cx="400" cy="762" rx="520" ry="100"/>
  <ellipse class="sawdust" cx="400" cy="790" rx="510" ry="96"/>
  <ellipse class="pool" cx="410" cy="780" rx="340" ry="56"/>
}

pub view Foreground() {
  <path class="curb" d="M-10 836Q400 884 810 836V910H-10Z"/>
  <Curtain/>
  <g transform="matrix(-1 0 0 1 800 0)"><Curtain/></g>
  for scallop in 0..13 {
    <path
      class="scallop"
      class.gold={scallop % 2 == 1}
      d="M{scallop * 62 - 3}-5v26a31 27 0 0 0 62 0v-26Z"
    />
  }
}

view Curtain() {
  <path class="curtain" d="M-5 0H90Q76 170 14 250Q34 330 22 420L-5 430Z"/>
  <path class="folds" d="M64 30Q54 150 8 240M34 30Q32 140 2 226M8 270Q16 340 8 410"/>
  <path class="scallop gold" d="M-5 240L20 242Q26 250 20 258L-5 262Z"/>
}
