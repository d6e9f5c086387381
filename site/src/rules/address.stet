// The form of the page's address, both ways:
//
//     ?seed=1
//     ?order=goose.12.6_plum%20pudding.3.9
//     ?order=goose.12.6_plum%20pudding.3.9&meat=no
import ./order { Order, Row }

// What an address asks for. A seed or an order that can't be read is none.
pub data Request { seed: Int?, order: Order?, is_order_unreadable: Bool }

// `parameter` gives the decoded value that the address has for a name.
pub fn read(parameter: fn(Str) -> Text?) -> Request {
  written = parameter("order")
  is_meatless = parameter("meat") == "no"
  order = if written is some(text) { decode(text)?.with_tick(is_meatless) } else { none }
  Request {
    seed: parameter("seed")?.to_int(),
    order,
    is_order_unreadable: written is not none and order is none,
  }
}

pub fn of_seed(seed: Int) -> Href { "?seed={seed}" }

pub fn of_order(order: Order) -> Href {
  text = encode(order)
  if order.is_meatless { "?order={text}&meat=no" } else { "?order={text}" }
}

fn encode(order: Order) -> Text {
  order.rows().map(row => "{row.name}.{row.shillings}.{row.pence}").join("_")
}

// The lines are read by the form's rules.
pub fn decode(text: Str) -> Order? {
  var rows = List<Row>()
  for line in text.split('_') {
    [name, shillings, pence] = line.split('.').list() else return none
    rows.push(Row { name, shillings, pence })
  }

  Order.read(rows)
}

// Returns an address with a seed added, and with its unreadable order left where it can be mended.
pub fn of_unreadable_order(address: Str, seed: Int) -> Href {
  safe_href(with_seed(address, seed)) else panic("a query is a safe link")
}

// Returns the address from its `?` on, with this seed in place of any other. The rest is left as it
// was typed, since a plain & or # may have split the order, and there's no telling where it ends.
fn with_seed(address: Str, seed: Int) -> Text {
  // A browser sends a backslash as it is, but a link can't have one.
  link = address.replace("\\", "%5C")
  (before_fragment, fragment) = link.cut('#')
  query = before_fragment.cut('?').1 else ""
  kept =
    query.split('&').list().filter(part => part.cut('=').0.percent_decode() != "seed").join("&")

  // Where a # has split the order, the seed goes first, so as not to come between its halves.
  match fragment {
    some(rest) => "?seed={seed}&{kept}#{rest}"
    none => "?{kept}&seed={seed}"
  }
}

expect with_seed("/penny/?seed=x&order=a&&b?", 7) == "?order=a&&b?&seed=7"
expect with_seed("/?order=no%20#2\\3.1.0&seed=x", 7) == "?seed=7&order=no%20#2%5C3.1.0&seed=x"
