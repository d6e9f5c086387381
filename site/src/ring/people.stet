// The grocer, and the audience with his customer in it.
import ../poster/goods { Goods }
import ../rules/bill { Bill }
import ../rules/cast { Frame }
import ./patter { grocers_cry, italic_width, wrap }
import ./pose { ease, hump, phase, point, swing }

pub view Grocer(bill: Bill, frame: Frame) {
  called = frame.scene.called()
  is_calling = frame.scene.move is :call | :remember
  ware_scale = if is_calling { ease(phase(frame.progress, 0.0, 0.3)) } else { 1.0 }

  <g class="person" transform="translate(82 742)">
    <TeaChest/>
    <g transform="rotate({(-32.0 * hump(frame.progress)).to_fixed(1)} 20 -118)">
      <path class="coat" d="M18-128L42-120L56-140L67-132L49-102L20-106Z"/>
      <path fill="none" stroke-width="4" d="M58-132L86-186"/>
      <circle cx="63" cy="-141" r="8"/>
    </g>
    <path class="coat" d="M-18-128L-40-132L-41-168H-55L-56-120L-22-106Z"/>
    <path d="M-56-168Q-68-180-58-180H-36Q-30-178-40-168Z"/>
    <path class="ink" d="M-19-50H19L16-9Q34-8 33 0H4L0-30L-4 0H-33Q-34-8-16-9Z"/>
    <path class="coat" d="M-22-130H22Q42-90 40-26L24-44H-24L-40-26Q-42-90-22-130Z"/>
    <path d="M-13-128H13L16-96Q32-70 24-28H-24Q-32-70-16-96Z"/>
    <path class="stripes" d="M-16-82Q-20-56-16-31M-5-84V-31M5-84V-31M16-82Q20-56 16-31M-18-89H18"/>
    <GrocersHead/>
    if called > 0 {
      <g transform="translate(-48 -180) scale({(0.78 * ware_scale).to_fixed(2)}) translate(0 -33)">
        <Goods shape={bill.lines[called - 1].item.shape()}/>
      </g>
    }
  </g>
}

pub view GrocersBalloon(bill: Bill, frame: Frame) {
  <g class="grocer" transform="translate(160 276)">
    <Balloon cry={grocers_cry(bill, frame)} tail="L-68 236L-62 56H-96Q-116 56-116 36"/>
  </g>
}

view TeaChest() {
  <path class="wood" d="M-46 0H46V78H-46Z"/>
  <path fill="none" d="M-38 8H38V70H-38Z"/>
  <text y="49" font-size="29" font-weight="700">"TEA"</text>
}

view GrocersHead() {
  <g transform="translate(2 -150)">
    <circle class="skin" r="22"/>
    <path class="ink" d="M-28-13Q0-22 28-17L19-23L23-58H-17L-17-21Z"/>
    <path class="gold" d="M-17-30L20-32L19-23L-17-21Z"/>
    <ellipse class="coat" cx="3" cy="13" rx="5" ry="6"/>
    <path class="ink" d="M3 4Q-8 2-12 7Q-20 9-22 2Q-22 17 3 7Q28 17 28 2Q26 9 18 7Q14 2 3 4Z"/>
    <path stroke-width="4.5" d="M-5-6v1M11-6v1"/>
    <path class="teal" d="M-14 20L10 32V20L-14 32Z"/>
  </g>
}

pub view Audience(frame: Frame) {
  is_cheering = frame.scene.move is :pose | :rule_off | :ovation
  bounce = if is_cheering {
    swing(frame.progress, if frame.scene.move == :pose { 1 } else { 5 })
  } else {
    0.0
  }

  risen = if frame.scene.move == :remember { min(1.0, 3.0 * hump(frame.progress)) } else { 0.0 }

  <g transform="translate({point(246.0, 896.0 - 92.0 * risen)})"><Customer/></g>
  for seat in 0..13 if seat != 4 {
    y = 890.0 + F64(seat * 7 % 4) * 3.0 + bounce * if seat % 2 == 0 { 7.0 } else { -7.0 }
    <g class="ink" transform="translate({point(F64(seat) * 65.0 - 6.0, y)})">
      <circle r="20"/>
      <path d={hat(seat % 3)}/>
    </g>
  }
  if frame.scene.move == :remember {
    <g class="customer" transform="translate(450 822)">
      <Balloon
        cry={("Oh! I nearly forgot.", "A box of matches!")}
        tail="H-96Q-116 56-116 36V8L-168-6L-116-16"
      />
    </g>
  }
}

table hat(style: Int) -> Str {
  0    => "M-28-8H28L18-14C18-38-18-38-18-14Z"
  1    => "M-30-9H30V-14H17V-27H-17V-14H-30Z"
  else => "M0-16a9 9 0 1 1 .1 0Z"
}

view Customer() {
  <g class="person">
    <path class="teal" d="M-26 38L-50 28L-52-2H-66L-66 40L-34 62Z"/>
    <path d="M-66-2Q-72-16-60-17V-30Q-55-34-53-29L-51-2Z"/>
    <path class="teal" d="M-42 110Q-46 26 0 24Q46 26 42 110Z"/>
    <path class="pearls" d="M-17 29Q0 66 17 29"/>
    <path
      fill="#d9d4d0"
      d="M-20 20a8 8 0 0 1-8-14a10 10 0 0 1 4-18h48a10 10 0 0 1 4 18a8 8 0 0 1-8 14Z"
    />
    <circle class="skin" r="22"/>
    <circle cx="-7" cy="-1" r="7"/>
    <circle cx="10" cy="-1" r="7"/>
    <path stroke-width="4" d="M-6-2h.1M11-2h.1"/>
    <circle class="coat" cx="2" cy="14" r="3.5"/>
    <path class="teal" d="M-36-9Q0-16 36-13L21-21C18-42-20-40-22-19Z"/>
    <circle class="gold" cx="15" cy="-24" r="7"/>
  </g>
}

const room_in_balloon = 212.0

// The tail is a piece of the outline, which runs from the bottom edge round to the left one.
view Balloon(cry: (Text, Text), tail: Str) {
  rows = wrap(cry.1)
  top = 6 - 14 * rows.size

  <path class="balloon" d="M-116-36Q-116-56-96-56H96Q116-56 116-36V36Q116 56 96 56H-36{tail}Z"/>
  <text
    y={top}
    font-size="23"
    font-style="italic"
    textLength={if 23.0 * italic_width(cry.0) > room_in_balloon { room_in_balloon }}
    lengthAdjust="spacingAndGlyphs"
  >
    {cry.0}
  </text>
  for at, row in rows key at { <text class="loud" y={top + 31 * (at + 1)}>{row}</text> }
}
