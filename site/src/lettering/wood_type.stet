import ./wood_blocks { block }

const letter_spacing = 6.0

data Letter { outline: Text, left: F64, width: F64 }

// Draws a line of capitals that fills its width. Its ends droop by `arch`, where a letter is 100
// high.
pub view WoodType(text: Str, arch: F64 = 0.0) {
  letters = compose(text)
  width = letters.last().map(letter => letter.left + letter.width) else 0.0

  <svg class="wood-type" viewBox="-4 -4 {width + 14.0} {116.0 + arch}" role="img" aria-label={text}>
    <g class="shade"><Letters letters={letters} width={width} arch={arch}/></g>
    <g class="face"><Letters letters={letters} width={width} arch={arch}/></g>
  </svg>
}

view Letters(letters: [Letter], width: F64, arch: F64) {
  for at, letter in letters key at {
    <path d={letter.outline} transform={placement(letter, width, arch)}/>
  }
}

fn compose(text: Str) -> List<Letter> {
  var letters = List<Letter>(), left = 0.0
  for character in text.upper_ascii().chars {
    (width, outline) = block(character)
    letters.push(Letter { outline, left, width })
    left += width + letter_spacing
  }

  letters
}

// Letters stay upright on the arch, and are sheared to follow its slope.
fn placement(letter: Letter, line_width: F64, arch: F64) -> Text {
  from_middle = (2.0 * letter.left + letter.width) / line_width - 1.0
  slope = 4.0 * arch * from_middle / line_width
  drop = arch * from_middle * from_middle - slope * letter.width / 2.0
  "matrix(1 {slope.to_fixed(3)} 0 1 {letter.left} {drop.to_fixed(1)})"
}

expect compose("Hi!").map(letter => letter.left) == [0.0, 66.0, 100.0]
