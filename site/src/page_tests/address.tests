// The seed and the order in the address. meat.tests has the tick.
import test_tabs { css, open_tab, role }
import ../rules/address { scraps }
import ./helpers { finished_bill, goose, open_order, open_page, open_show }

with test_tabs

test "an address with no usable seed is given one, which survives a reload" {
  set_time_limit(2m)
  tab = open_tab(each("/", "/?seed=", "/?seed=tea", "/?seed=99999999999999999999"))
  number = tab.address().strip_prefix("/?seed=")?.to_int() else 0
  expect tab.texts(css(".serial")) == ["No. {number}"]
  prices = tab.texts(css(".price"))
  tab.reload()
  expect tab.texts(css(".price")) == prices
}

test "a seed's address has no notice" {
  tab = open_show()
  expect tab.count(role(:alert)) == 0
  expect tab.texts(css(".price"))[..2] == ["two and tenpence", "one and eightpence"]
}

test "an oddly written seed or order is read, and its address stays as it was typed" {
  set_time_limit(2m)
  seven: List<Text> = ["1 lb tea | 2 | 10", "1 lb bacon | 1 | 9"]
  cases: List<(Text, Text, List<Text>, Int)> = [
    ("/?seed=-5", "No. -5", ["1 lb tea | 2 | 2"], 0),
    ("/?seed=007", "No. 7", seven, 0),
    ("/?order=hat.20.0&seed=7", "No. 7", seven, 1),
    ("/?order=Hat..6&seed=7", "To order", ["hat | - | 6"], 0),
  ]
  (address, serial, opening, notices) = cases[each(0..4)]
  tab = open_page(address)
  expect tab.texts(css(".bill .serial")) == [serial] and tab.count(role(:alert)) == notices
  expect finished_bill(tab)[..opening.size] == opening and tab.address() == address
}

test "an order's address shows the same bill after a reload, and in another browser" {
  set_time_limit(2m)
  tab = open_order(goose)
  (address, lines) = (tab.address(), finished_bill(tab))
  expect address == "/?order=goose.12.6_plum%20pudding.3.9_1%20lb%20tea.2.8"
  tab.reload()
  expect finished_bill(tab) == lines
  other = open_page("{address}&seed=7", browser: "a friend's")
  expect finished_bill(other) == lines and other.count(role(:alert)) == 0
}

test "an unreadable or forbidden order gets an ordinary bill, and a notice at the title" {
  set_time_limit(2m)
  bad = each("hat.15.0_boots.5.0", "a%3Cb.1.0", "a<b.1.0", "caf%E9.1.0", "%zz", "")
  tab = open_tab("/?order={bad}")
  prices = tab.texts(css(".price"))
  for _ in 0..2 {
    expect tab.has_text(css(".masthead [role=alert]"), "couldn't be read")
    expect tab.texts(css(".price")) == prices and tab.is_visible(role(:heading, "Tremendous tea"))
    expect tab.texts(css(".bill .serial"))[0].starts_with("No. ")
    tab.reload()
  }

  tab.click("Another bill")
  expect tab.count(role(:alert)) == 0
}

test "an unreadable order with a plain ampersand stays whole in the address, and can be mended" {
  set_time_limit(2m)
  typed = "/?order=goose.2.6_boots%20&%20laces.9.9_hat.1.0&meat=no"
  tab = open_page(typed)
  number = tab.address().strip_prefix("{typed}&seed=") else "missing from {tab.address()}"
  prices = tab.texts(css(".price"))
  for _ in 0..2 {
    expect tab.texts(css(".bill .serial")) == ["No. {number}"]
      and tab.texts(css(".price")) == prices
    expect tab.has_text(css(".masthead [role=alert]"), "couldn't be read")
    tab.reload()
  }

  tab.visit(tab.address().replace("%20&%20", "%20%26%20"))
  expect tab.count(role(:alert)) == 0
  expect finished_bill(tab)[..3] == ["goose | 2 | 6", "boots & laces | 9 | 9", "hat | 1 | -"]
}

// Opens a query, and expects the address to have `kept` and the bill's seed, even after a reload.
fn expect_whole_with_seed(query: Str, kept: Str) {
  tab = open_tab("/?{query}")
  (address, numbers) = (tab.address(), tab.texts(css(".bill .serial")))
  added = numbers[0].replace("No. ", "seed=")
  without_seed = address.replace("?{added}&", "?").replace("&{added}", "")
  expect without_seed.replace("%5C", "\\") == "/?{kept}" and address != without_seed
  tab.reload()
  expect tab.address() == address and tab.texts(css(".bill .serial")) == numbers
  expect tab.count(role(:alert)) == 1
  tab.close()
}

// rules/address.tests draws many more, without a browser.
test "whatever an unreadable order has in it, the address keeps it all and gains a seed" {
  set_time_limit(2m)
  odd = scraps.filter(scrap => scrap != "#").join("")
  query = each("order=hat.20.&x", "order={odd}", "order={odd}#{odd}#x", "a=b&order=&%20co.1.0")
  expect_whole_with_seed(query, query)
}

test "an unreadable seed gives way to a good one, and the order beside it is kept" {
  set_time_limit(2m)
  expect_whole_with_seed(
    each(
      "seed=tea&order=a&b.1.0",
      "order=a&b.1.0&seed=",
      "order=a&b.1.0&seed=tea&seed=7",
      "order=a&b.1.0&%73eed",
    ),
    "order=a&b.1.0",
  )
}
