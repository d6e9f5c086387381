// What the shop sells, at roughly the prices of the 1930s.
import ./money { Price }

// How a ware is pictured.
pub type Shape =
  | caddy
  | joint
  | candles
  | sack
  | tin
  | jar
  | bottle
  | packet
  | wedge
  | eggs
  | matchbox
  | parcel

// A believable price for the measure is anything from `low` to `high` pence. If one changes,
// `stet prove` says whether every bill can still be made, and making_up.stet explains what that
// needs. It changes the bills of old links too, which the fingerprints in show.tests will notice.
pub table Ware | measure: Str | low: Price | high: Price | shape: Shape {
  tea          | "1 lb"       | 22         | 34          | :caddy
  bacon        | "1 lb"       | 14         | 22          | :joint
  candles      | "1 doz"      | 7          | 11          | :candles
  butter       | "2 lb"       | 26         | 35          | :packet
  cheese       | "2 lb"       | 19         | 28          | :wedge
  eggs         | "1 doz"      | 15         | 25          | :eggs
  sugar        | "4 lb"       | 8          | 12          | :sack
  flour        | "7 lb"       | 12         | 17          | :sack
  oatmeal      | "7 lb"       | 15         | 21          | :sack
  rice         | "2 lb"       | 5          | 8           | :sack
  coffee       | "1 lb"       | 24         | 34          | :caddy
  cocoa        | "1 lb"       | 15         | 23          | :tin
  ham          | "1 lb"       | 24         | 33          | :joint
  salmon       | "2 tins"     | 21         | 31          | :tin
  sardines     | "3 tins"     | 13         | 20          | :tin
  peaches      | "2 tins"     | 17         | 26          | :tin
  treacle      | "1 tin"      | 6          | 9           | :tin
  marmalade    | "2 jars"     | 13         | 19          | :jar
  honey        | "1 jar"      | 14         | 21          | :jar
  pickles      | "1 jar"      | 8          | 11          | :jar
  vinegar      | "1 qt"       | 5          | 9           | :bottle
  cordial      | "1 pt"       | 15         | 22          | :bottle
  biscuits     | "2 lb"       | 20         | 30          | :caddy
  currants     | "2 lb"       | 12         | 17          | :packet
  soap         | "3 bars"     | 11         | 17          | :packet
  mustard      | "1 tin"      | 6          | 10          | :tin
  sweets       | "1 bag"      | 1          | 12          | :jar
  matches      | "1 box"      | 1          | 1           | :matchbox
}

pub fn Ware.is_meat_or_fish(self) -> Bool { self is :bacon | :ham | :salmon | :sardines }
