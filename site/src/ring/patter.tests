import ../rules/show { scenes_of }
import ../rules/wares { Ware }

test "the grocer calls each line's price, and then the sum so far" (seed: Int) {
  bill = Bill(seed)
  var script = List<(Text, Text)>(), sum = 0
  for line in bill.lines[..bill.lines.size - 1] {
    sum += line.price
    script.push(("For the {line.item.name()},", "{money.in_words(line.price)}!"))
    if sum < 239 { script.push(("Which makes", "{money.in_words(sum)}!")) }
  }

  spoken = scenes_of(bill).filter(scene => scene.move is :call | :pose)
  expect spoken.map(scene => grocers_cry(bill, Frame { scene, progress: 0.5 })) == script
}

// A balloon has room for 9.2 ems.
test "only a visitor's name needs to be squeezed into the balloon" {
  expect Ware.all.all(ware => italic_width("For the {ware.name},") < 9.2)
  for scene in scenes_of(Bill(1)) {
    expect italic_width(grocers_cry(Bill(1), Frame { scene, progress: 0.5 }).0) < 9.2
  }

  expect italic_width("For the christmas crackers,") > 9.2
}
