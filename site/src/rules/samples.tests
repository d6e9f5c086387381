import ./bill { Bill }
import ./order { Order, Row }

// Returns the bill for an order of these names, at these prices in pence.
pub fn bill_of(purchases: [(Text, Int)]) -> Bill {
  rows =
    purchases.map(((name, price)) => Row { name, shillings: "{price / 12}", pence: "{price % 12}" })
  Bill.for_order(Order.read(rows) else panic("that order is refused"))
}
