// Props and lighting. Like the performers, these depend only on the frame.
import math { tau }
import random
import ../rules/cast { Frame, flash }
import ./choreography { star }
import ./marks
import ./pose { Pose, ease, hump, phase, point }

// Rises from 0 to 1 as the ring is made ready for the final penny, and falls as she tumbles.
pub fn suspense(frame: Frame) -> F64 {
  match frame.scene.move {
    :remember => ease(phase(frame.progress, 0.6, 1.0))
    :enter | :ladder if frame.scene.is_finale() => 1.0
    :tumble if frame.scene.is_finale() => 1.0 - ease(phase(frame.progress, 0.0, 0.15))
    else => 0.0
  }
}

pub view Ladder(frame: Frame) {
  lowered = suspense(frame)

  if lowered > 0.0 {
    <g class="ladder" transform="translate({point(marks.ladder_x, lowered * (marks.floor + 8.0))})">
      <path class="rungs" d="M0-8V-800"/>
      <path d="M-17 0V-800M17 0V-800"/>
    </g>
  }
}

// The dark is a very thick outline round the beam.
pub view Spotlight(frame: Frame) {
  dimmed = suspense(frame)
  aim = match frame.scene.move {
    :remember => Pose { ..marks.star_waiting, x: marks.wings }
    :tumble => marks.star_on_top
    else => star(frame)
  }

  if dimmed > 0.0 {
    <g class="spotlight" opacity={dimmed} transform="translate({point(aim.x, aim.y)})">
      <circle r="862"/>
      <circle r="905"/>
    </g>
  }
}

// A star bursts behind each new shilling, and a great one stays behind the Pound.
pub view Starburst(frame: Frame) {
  part = phase(frame.progress, flash - 0.05, 0.85)
  burst = match frame.scene.move {
    :tumble => Pose { ..marks.pence_hub, scale: 1.5 * hump(part), degrees: 45.0 * part }
    :grand_tumble => Pose { ..marks.shillings_hub, scale: 3.0 * ease(part), degrees: 45.0 * part }
    :ovation => Pose { ..marks.shillings_hub, scale: 3.0, degrees: 45.0 * frame.progress }
    else => Pose { x: 0.0, y: 0.0, scale: 0.0 }
  }

  <g class="starburst" transform={burst.transform()}>
    <polygon points={star_points} fill="#d9272d"/>
    <polygon points={star_points} fill="#f4bd45" transform="scale(0.88)"/>
    <circle r="56" fill="#fffaea"/>
  </g>
}

const star_points = List
  .filled_by(32, corner => {
    angle = tau * F64(corner) / 32.0
    reach = if corner % 2 == 0 { 100.0 } else { 74.0 }
    point(reach * angle.cos(), reach * angle.sin())
  })
  .join(" ")

const confetti_colors: List<Literal> = ["#d9272d", "#17636a", "#f0a020", "#ffffff"]

// This is where each scrap hangs at the top of its flight.
const scraps = List.filled_by(70, scrap => {
  var rng = random.stream(240, scrap)
  Pose { x: 800.0 * rng.float(), y: 720.0 * rng.float(), degrees: 900.0 * rng.float() }
})

pub view Confetti(frame: Frame) {
  if frame.scene.move == :ovation {
    thrown = 1.0 - (1.0 - frame.progress).powi(5)
    for at, scrap in scraps key at {
      pose = Pose { ..marks.elephant, scale: 0.0 }.slide(scrap, thrown)
      fallen = Pose {
        ..pose,
        y: pose.y + 110.0 * frame.progress,
        degrees: pose.degrees * frame.progress,
      }
      <path
        d="M-9-4Q0-9 9-4V4Q0-1-9 4Z"
        fill={confetti_colors[at % confetti_colors.size]}
        transform={fallen.transform()}
      />
    }
  }
}
