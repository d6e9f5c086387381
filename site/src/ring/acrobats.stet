// The pennies and the shillings, in costume.
import ./pose { Pose, mix, point }

const sides = [-1.0, 1.0]
const tights: List<Literal> = ["#c0202a", "#17636a", "#5a2a6e"]

// Draws an acrobat whose feet are 38 below the middle of the coin, and whose shoulders are 13
// above.
pub view Penny(pose: Pose, number: Int, is_worried: Bool = false, is_star: Bool = false) {
  color = tights[number % tights.size]

  <g class="penny" transform={pose.transform()}>
    <g class="body" class.worried={is_worried} style.animation-delay="{-37 * number}ms">
      <Limbs outline={legs(pose, 6.0, 13.0, 13.0, 36.0)} color={color} width={4.0}/>
      <Limbs outline={penny_arms(pose)} color="#f6cba4" width={3.0}/>
      if is_star {
        <path
          fill="#fff"
          d="M-14 6L-31 13L-24 16L-26 22L-17 21L-15 27L-7 23L0 28L7 23L15 27L17 21L26 22L24 16L31 13L14 6Z"
        />
      }
      <circle r="17" fill={if is_star { "#f59a52" } else { "#d07c3e" }}/>
      <circle class="beading" r="13.8"/>
      <text y="5.2" font-size="15.5">"1d"</text>
      <g transform="translate(0 -25)">
        if is_star {
          <path fill="#fff" d="M0-9Q-13-24 1-34Q13-38 14-27Q4-27 0-9Z"/>
        }
        <circle class="skin" r="10"/>
        <path fill={color} d="M-10-1A10 10 0 0 1 10-1Q5-7 0-4Q-5-7-10-1Z"/>
        <path class="cheeks" d="M-6 4h.1M6 4h.1"/>
        <path class="eyes" d="M-3.6 .4v.6M3.6 .4v.6"/>
        if is_worried {
          <circle cy="5.6" r="1.2"/>
        } else {
          <path fill="none" d="M-3 4.6Q0 7.6 3 4.6"/>
        }
      </g>
    </g>
  </g>
}

// Draws a strongman whose feet are 56 below the middle of the coin, and whose shoulders are 24
// above.
pub view Shilling(pose: Pose, number: Int, is_worried: Bool = false) {
  <g class="shilling" transform={pose.transform()}>
    <g class="body" class.worried={is_worried} style.animation-delay="{-53 * number}ms">
      <Limbs outline={legs(pose, 11.0, 25.0, 18.0, 51.0)} color={tights[number % 2]} width={9.0}/>
      for side in sides key side < 0.0 { <StrongArm side={side} flourish={pose.flourish}/> }
      <circle r="28" fill="#dde3e6"/>
      <circle class="beading" r="24"/>
      <path fill="#f0ab2e" d="M-24 15Q0 21 24 15Q22 29 8 33L0 31L-8 33Q-22 29-24 15Z"/>
      <path class="spots" d="M-17 21l1 1M-10 27h1M-5 22h1M3 26l1-1M10 22h1M15 26l1-1"/>
      <text y="8" font-size="26">"1s"</text>
      <g transform="translate(0 -38)">
        <circle class="skin" class.flushed={is_worried} r="13"/>
        <path class="eyes" d="M-4.5-2.5v.6M4.5-2.5v.6"/>
        <path fill="none" d={if is_worried { "M-8-5L-3-8M8-5L3-8" } else { "M-8-7L-2-6M8-7L2-6" }}/>
        <path
          stroke-width="1"
          d="M0 2Q-5 0-9 4Q-15 7-16 0Q-19 9-9 9Q-3 9 0 5Q3 9 9 9Q19 9 16 0Q15 7 9 4Q5 0 0 2Z"
        />
      </g>
    </g>
  </g>
}

view StrongArm(side: F64, flourish: F64) {
  <g
    class="skin"
    transform="scale({side} 1) rotate({(-28.0 * flourish).to_fixed(1)} 20 -6) translate({(7.0 * flourish).to_fixed(1)})"
  >
    <path d="M20 2Q34 5 42-2Q45-12 40-24Q44-33 35-35Q27-34 29-27Q30-24 33-23L34-14Q27-23 19-15Z"/>
  </g>
}

view Limbs(outline: Str, color: Literal, width: F64) {
  <path d={outline} fill="none" stroke-width={width + 3.0}/>
  <path d={outline} fill="none" stroke-width={width} stroke={color}/>
}

fn legs(pose: Pose, hip_x: F64, hip_y: F64, foot_x: F64, foot_y: F64) -> Text {
  length = foot_y - hip_y
  sides
    .map(side => {
      lift = max(pose.tuck, side * pose.stride)
      knee = point(side * (foot_x + 0.7 * length * lift), hip_y + length * (0.45 - 0.55 * lift))
      foot = point(side * foot_x * (1.0 - 0.3 * lift), foot_y - 0.5 * length * lift)
      "M{point(side * hip_x, hip_y)}Q{knee} {foot}h{side * 4.0}"
    })
    .join("")
}

fn penny_arms(pose: Pose) -> Text {
  sides
    .map(side => {
      elbow = point(side * mix(35.0, 28.0, pose.flourish), mix(-12.0, -6.0, pose.flourish))
      hand = point(side * mix(16.0, 35.0, pose.flourish), -22.0 + 12.0 * side * pose.stride)
      "M{point(side * 15.0, -5.0)}Q{elbow} {hand}"
    })
    .join("")
}
