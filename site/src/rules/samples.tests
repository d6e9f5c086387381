import ./bill { Bill }
import ./order { Order, Row }

// Returns an order of these names, at these prices in pence.
pub fn order_of(purchases: [(Text, Int)]) -> Order {
  rows =
    purchases.map(((name, price)) => Row { name, shillings: "{price / 12}", pence: "{price % 12}" })
  Order.read(rows) else panic("that order is refused")
}

pub fn bill_of(purchases: [(Text, Int)], is_meatless: Bool = false) -> Bill {
  Bill.for_order(order_of(purchases).with_tick(is_meatless) else panic("that tick is refused"))
}
