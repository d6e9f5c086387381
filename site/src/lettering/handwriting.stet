import ./pen_strokes { strokes }

// The grocer's hand is drawn at this many units to the em.
const em = 21.0

// Draws text in ink, of which the fraction `written` has left the pen. Where there's too little
// room, the letters are narrower but just as tall.
pub view Handwriting(text: Str, written: F64 = 1.0) {
  live letters = text.chars.list().map(strokes)
  live width = width_of(@letters) + 2.0

  <svg
    class="handwriting"
    viewBox="0 -23 {@width} 28"
    preserveAspectRatio="none"
    style.width="{@width / em}em"
    style.height="{28.0 / em}em"
    role="img"
    aria-label={text}
  >
    for at, letter in @letters key at {
      inked = min(1.0, written * F64(@letters.size) - F64(at))
      if inked > 0.0 {
        <path
          d={letter.1}
          pathLength="1"
          stroke-dasharray="{inked} 2"
          transform="translate({width_of(@letters[..at])} {wobble(at + text.size)}) skewX(-14)"
        />
      }
    }
  </svg>
}

fn width_of(letters: [(F64, Text)]) -> F64 { letters.map(letter => letter.0).sum() }

// No hand keeps quite to the line.
fn wobble(at: Int) -> F64 { F64(at * 7 % 5) * 0.25 }
