import ./pose { Pose, mix, point }

// Draws the Pound, whose feet are 220 below her middle. With a flourish she rears up and trumpets.
pub view Elephant(pose: Pose) {
  <g class="pound" transform={pose.transform()}>
    <Leg x={68.0} is_far={true}/>
    <g transform="rotate({(17.0 * pose.flourish).to_fixed(1)} 118 70)">
      <path fill="none" stroke-width="7" d="M168-20Q208 0 200 66"/>
      <path class="ink" d="M200 58Q216 80 198 100Q186 78 200 58Z"/>
      <Leg x={-92.0} is_far={true} degrees={62.0 * pose.flourish}/>
      <Leg x={118.0} degrees={-17.0 * pose.flourish}/>
      <Leg x={-48.0} degrees={24.0 * pose.flourish}/>
      <path d="M-140-20C-130-150 60-160 140-90C200-36 190 70 140 104C80 140-40 138-100 104C-140 78-146 20-140-20Z"/>
      <Blanket/>
      <Head trumpeting={pose.flourish}/>
    </g>
  </g>
}

view Leg(x: F64, is_far: Bool = false, degrees: F64 = 0.0) {
  <g class.far={is_far} transform="translate({x} 70) rotate({degrees.to_fixed(1)})">
    <path d="M-46-10Q-30 70-36 124Q-46 150-34 150H32Q42 150 36 122Q34 70 48-10Z"/>
    <path class="ivory" d="M-38 150a10 14 0 0 1 20 0a10 15 0 0 1 21 0a10 14 0 0 1 20 0Z"/>
    <path class="gold" d="M-37 98Q0 106 38 98V114Q0 122-37 114Z"/>
  </g>
}

view Blanket() {
  <path class="fringe" d="M-64 40Q-62 88-14 88H76Q124 88 126 40"/>
  <path class="red" d="M-60-120Q30-150 116-108Q132-40 124 40Q122 84 76 84H-14Q-60 84-62 40Z"/>
  <path class="braid" d="M-48-120V40Q-46 71-12 71H74Q108 71 111 38Q118-40 104-110"/>
  <g transform="translate(42 -12)">
    <circle class="gold" r="62"/>
    <circle class="beading" r="55"/>
    <text y="24">"£1"</text>
  </g>
}

view Head(trumpeting: F64) {
  <g transform="translate(-150 -70)">
    <path class="ivory" d="M-14-84Q-70-110-62-152Q-22-144-14-84Z"/>
    <path class="ivory" d="M-10-84Q46-110 38-152Q-2-144-10-84Z"/>
    <path class="red" d="M-12-84Q-46-140-12-182Q22-140-12-84Z"/>
    <path d="M-68-40C-50-104 50-104 76-30C90 30 40 86-12 78Q-34 76-42 58Q-24 56-14 40{trunk(trumpeting)}Z"/>
    <path class="ivory" d="M-30 34Q-58 72-112 66Q-66 98-16 50Z"/>
    <path class="red" d="M-66-48C-44-98 22-98 50-66Q4-64-38-30Q-46-50-66-48Z"/>
    <circle class="gold" cx="-12" cy="-86" r="12"/>
    <circle class="gold" cx="-38" cy="-30" r="6"/>
    <path d="M24-46C60-104 138-74 128-4C122 40 100 50 86 92C56 100 20 50 22 14"/>
    <path class="pink" d="M42-34C66-72 116-54 109-6C104 26 88 36 77 68C58 62 38 20 42-34Z"/>
    <circle class="pink" cx="0" cy="22" r="12"/>
    <ellipse class="ivory" cx="-22" cy="-8" rx="10" ry="12"/>
    <circle class="ink" cx="-24" cy="-6" r="4"/>
    <path fill="none" d="M-14-17l7-6M-12-11l9-2"/>
  </g>
}

// Returns the trunk's outline, out along the underside and back to the brow. It's walked in short
// steps, each turning a little from the last, so that it keeps its length as it curls up.
fn trunk(raised: F64) -> Text {
  var underside = List<Text>(), top = List<Text>()
  var x = -62.0, y = 8.0
  for step in 0..=24 {
    along = F64(step) / 24.0
    hanging = 160.0 - 290.0 * along + 330.0 * along * along
    lifted = 160.0 + 330.0 * along - 270.0 * along * along
    heading = mix(hanging, lifted, raised).to_radians()
    (across, down) = (heading.cos(), heading.sin())
    girth = 13.0 + 20.0 * (1.0 - along).powi(2)
    underside.push(point(x + girth * down, y - girth * across))
    top.push(point(x - girth * down, y + girth * across))
    x += 7.5 * across
    y += 7.5 * down
  }

  "L{(underside + top.reversed()).join(" ")}"
}
