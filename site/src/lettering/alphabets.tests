import ../rules/purchase { Name }
import ../rules/wares { Ware }
import ./pen_strokes { strokes }
import ./wood_blocks { block }

test "the grocer can write every ware" {
  for ware in Ware.all {
    for character in "{ware.measure} {ware.name}".chars { expect strokes(character).0 > 0.0 }
  }
}

test "the grocer can write, and the printer can set, every character that a name may have" {
  var count = 0
  for byte in 0..128 {
    name = Name.of("{Char(u8(byte))}") else continue
    for character in name.chars { expect strokes(character).0 > 0.0 }
    for character in name.upper_ascii().chars { expect block(character).0 > 0.0 }
    count += 1
  }

  expect count == 26 + 10 + 4
}
