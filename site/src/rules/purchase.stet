// One line of a visitor's order.
import ./money { Price }

pub const longest_name = 18

// This is a name as the grocer writes it.
pub type Name = Text where 1 <= it.size <= longest_name and it.bytes.all(byte => can_write(byte))

pub fn can_write(byte: u8) -> Bool { byte is 'a'..='z' | '0'..='9' | ' ' | '-' | '&' | '\'' }

pub data Purchase { name: Name, price: Price }

pub fn cost(purchases: [Purchase]) -> Int { purchases.sum(purchase => Int(purchase.price)) }
