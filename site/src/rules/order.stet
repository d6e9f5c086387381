// A visitor's own order, and how it's read from what they typed.
import ./making_up { most_without_meat }
import ./money { Price, pence_per_shilling, penny_short, shillings_per_pound }
import ./purchase { Name, Purchase, can_write, cost, longest_name }

pub const most_lines = 10

// If it `is_meatless`, Mrs Pym adds no meat or fish. The visitor's own purchases may be anything.
pub type Order { pub readonly purchases: List<Purchase>, pub readonly is_meatless: Bool = false }
  claim 1 <= @purchases.size <= 10
  claim cost(@purchases) <= 19 * 12 + 11
  claim if @is_meatless {
    cost(@purchases) + most_without_meat(@purchases) >= 19 * 12 + 11
  }

// These are the three boxes of one line on the form, just as they were typed.
pub data Row { name: Text = "", shillings: Text = "", pence: Text = "" }

pub type RowFault = no_name | odd_character | long_name | bad_shillings | bad_pence | no_price

pub type OrderFault = no_lines | too_many_lines | over(pence: Int) | needs_meat(pence: Int)

// Returns the order, unless `Row.faults` or `order_fault` has something to say about it.
pub fn Order.read(rows: [Row]) -> Order? {
  claim (result is none)
    == (rows.any(row => not row.faults().is_empty()) or order_fault(rows) is not none)

  // Every line that isn't blank is bought, in its turn, under its name and at the price typed.
  claim if result is some(order) {
    are_as_typed(order.purchases, rows.filter(row => not row.is_blank()))
  }

  // The total on the form is what the order costs.
  claim if result is some(order) { cost(order.purchases) == total_so_far(rows) }
  claim if result is some(order) { not order.is_meatless }

  if rows.any(row => not row.faults().is_empty()) or order_fault(rows) is not none { return none }

  var purchases = List<Purchase>()
  for done, row in rows {
    invariant cost(purchases) == rows[..done].sum(earlier => earlier.price() else 0)
    invariant are_as_typed(purchases, rows[..done].filter(earlier => not earlier.is_blank()))

    if row.purchase() is some(purchase) { purchases.push(purchase) }
  }

  Order { purchases }
}

spec fn are_as_typed(purchases: [Purchase], rows: [Row]) -> Bool {
  purchases.size == rows.size and every at, row in rows { is_as_typed(purchases[at], row) }
}

spec fn is_as_typed(purchase: Purchase, row: Row) -> Bool {
  (shillings, pence) = (number_in(row.shillings), number_in(row.pence))
  purchase.name == tidy(row.name)
    and purchase.price / 12 == shillings
    and purchase.price % 12 == pence
}

spec fn number_in(box: Str) -> Int? {
  if box.is_blank() { 0 } else { box.trim().bytes.parse_digits(10) }
}

// Returns the order with its box ticked or not, unless Mrs Pym then couldn't make it up.
pub fn Order.with_tick(self, is_meatless: Bool) -> Order? {
  claim (result is none)
    == (is_meatless and cost(@purchases) + most_without_meat(@purchases) < 19 * 12 + 11)
  claim if result is some(order) {
    order.purchases == @purchases and order.is_meatless == is_meatless
  }

  if is_meatless and @wanting_without_meat() is not none { return none }
  Order { purchases: @purchases, is_meatless }
}

// Returns the pence that would still be wanting if Mrs Pym bought all that she could but meat and
// fish.
pub fn Order.wanting_without_meat(self) -> Int? {
  pence = penny_short - cost(@purchases) - most_without_meat(@purchases)
  if pence > 0 { pence } else { none }
}

pub fn Order.rows(self) -> List<Row> {
  @purchases.map(purchase => Row {
    name: purchase.name,
    shillings: "{purchase.price / pence_per_shilling}",
    pence: "{purchase.price % pence_per_shilling}",
  })
}

pub fn order_fault(rows: [Row]) -> OrderFault? {
  lines = rows.count(row => not row.is_blank())
  if lines == 0 { return :no_lines }
  if lines > most_lines { return :too_many_lines }
  total = total_so_far(rows)
  if total > penny_short { :over(total - penny_short) } else { none }
}

// Also finds a tick that has to be refused, which can only be told once the rest is right.
pub fn fault_with_tick(rows: [Row], is_meatless: Bool) -> OrderFault? {
  if order_fault(rows) is some(fault) { return fault }
  if not is_meatless { return none }
  :needs_meat(try Order.read(rows)?.wanting_without_meat())
}

// This counts every price that can be read, whether or not its line has a name yet.
pub fn total_so_far(rows: [Row]) -> Int { rows.sum(row => row.price() else 0) }

pub fn Row.is_blank(self) -> Bool {
  @name.is_blank() and @shillings.is_blank() and @pence.is_blank()
}

pub fn Row.faults(self) -> List<RowFault> {
  var faults = List<RowFault>()
  if @is_blank() { return faults }

  name = tidy(@name)
  if name.is_empty() {
    faults.push(:no_name)
  } else if not name.bytes.all(byte => can_write(byte)) {
    faults.push(:odd_character)
  } else if name.size > longest_name {
    faults.push(:long_name)
  }

  if figure(@shillings, shillings_per_pound) is none { faults.push(:bad_shillings) }
  if figure(@pence, pence_per_shilling) is none { faults.push(:bad_pence) }
  if @price() == 0 { faults.push(:no_price) }
  faults
}

fn Row.purchase(self) -> Purchase? {
  claim (result is not none) == (not @is_blank() and @faults().is_empty())
  claim if result is some(purchase) {
    is_as_typed(purchase, self) and @price() == Int(purchase.price)
  }

  Purchase { name: try Name.of(tidy(@name)), price: try Price.of(try @price()) }
}

pub fn Row.price(self) -> Int? {
  shillings = try figure(@shillings, shillings_per_pound)
  shillings * pence_per_shilling + try figure(@pence, pence_per_shilling)
}

// Reads a box that has to hold less than would be carried to the next column.
fn figure(box: Str, carried_at: Int) -> Int? {
  if box.is_blank() { return 0 }
  number = try box.trim().bytes.parse_digits(10)
  if number < carried_at { number } else { none }
}

fn tidy(name: Str) -> Text {
  name.words().list().join(" ").lower_ascii().replace("‘", "'").replace("’", "'")
}
