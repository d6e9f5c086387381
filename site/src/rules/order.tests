fn row(name: Str, shillings: Str, pence: Str) -> Row { Row { name, shillings, pence } }

fn lines_of(rows: [Row]) -> List<(Text, Int)>? {
  Order.read(rows).map(order => order.purchases.map(line => (Text(line.name), Int(line.price))))
}

test "names are tidied, and blank lines are ignored" {
  rows = [row("  Mum’s   hat ", "9", "11"), row(" ", "", "  "), row("boots & laces", "9", "9")]
  expect lines_of(rows) == [("mum's hat", 119), ("boots & laces", 117)]
  expect lines_of([row("‘Arry's A-Z", "", " 07 "), row("‘Arry's A-Z", "1", "")])
    == [("'arry's a-z", 7), ("'arry's a-z", 12)]
}

test "a name's length is counted once it's tidy" {
  expect row(" {"w".repeat(9)}    {"’".repeat(8)} ", "", "1").faults() == []
  expect row("w".repeat(19), "", "1").faults() == [RowFault.long_name]
}

test "a name has only what the grocer can write" {
  // The last is the Kelvin sign, whose lower case is k.
  name = each("café", "a<b", "a.b", "a_b", "£1", "\"tea\"", "a\u{a0}b", "\u{212a}")
  expect row(name, "", "1").faults() == [RowFault.odd_character]
  expect lines_of([row(name, "", "1")]) is none
}

test "nothing is rounded or carried" {
  odd = each("4.5", "-1", "4½", "+4", "-0", "1e1", "4d", "1 1", "４", "99999999999999999999")
  expect row("tea", "1", odd).faults() == [RowFault.bad_pence]
  expect row("tea", odd, "1").faults() == [RowFault.bad_shillings]
  expect lines_of([row("tea", "1", odd)]) is none and lines_of([row("tea", odd, "1")]) is none
}

test "every pair of figures is taken at its worth, or refused" {
  for shillings in 0..=21 {
    for pence in 0..=13 {
      is_allowed = shillings <= 19 and pence <= 11 and shillings + pence > 0
      price = lines_of([row("tea", "{shillings}", "{pence}")]).map(lines => lines[0].1)
      expect price == if is_allowed { 12 * shillings + pence } else { none }
    }
  }
}

test "a line needs both a name and a price" {
  expect row("tea", "", "").faults() == [RowFault.no_price]
  expect row("", "", "4").faults() == [RowFault.no_name]
  expect row("", "0", "0").faults() == [RowFault.no_name, :no_price]
  expect lines_of([row("tea", "1", ""), row("ham", "", "")]) is none
}

test "an order has one to ten lines, and comes to 19s 11d at most" {
  expect order_fault([]) == :no_lines and order_fault([Row {}, Row {}]) == :no_lines
  expect order_fault(List.filled(10, row("tea", "", "1")) + [Row {}]) is none
  expect order_fault(List.filled(11, row("tea", "", "1"))) == :too_many_lines
  expect order_fault([row("hat", "15", ""), row("boots", "5", "")]) == :over(1)
  expect lines_of([row("hat", "15", ""), row("boots", "5", "")]) is none
  expect lines_of([row("hat", "15", ""), row("boots", "4", "11")]) == [("hat", 180), ("boots", 59)]
}

test "the total so far has every price that can be read" {
  expect total_so_far([row("", "1", "2"), row("tea", "3", "12"), row("café", "", "5")]) == 19
}

test "a tick is a fault only if Mrs Pym would need meat, and nothing else is wrong" {
  dearest = "butter tea coffee biscuits cheese peaches eggs cocoa".words().list()
  rows = dearest.map(ware => row(ware, "", "1"))
  expect fault_with_tick(rows, true) == :needs_meat(15) and fault_with_tick(rows, false) is none
  expect fault_with_tick(rows[1..], true) is none
  expect fault_with_tick(rows + [row("hat", "", "12")], true) is none
  expect fault_with_tick(rows + [row("hat", "19", "4")], true) == :over(1)
}
