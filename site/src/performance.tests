import test_tabs { css, open_tab, wait }
import ./helpers { head_count, open_show, scroll }

with test_tabs

test "an address with no usable seed is given one, which survives a reload" {
  set_time_limit(2m)
  tab = open_tab(each("/", "/?seed=", "/?seed=tea", "/?seed=99999999999999999999"))
  number = tab.address().strip_prefix("/?seed=")?.to_int() else 0
  expect tab.texts(css(".serial")) == ["No. {number}"]
  prices = tab.texts(css(".price"))
  tab.reload()
  expect tab.texts(css(".price")) == prices
}

test "another bill starts from an empty ring, and Back returns to the old one" {
  tab = open_show()
  prices = tab.texts(css(".price"))
  scroll(tab, 99_999.0)
  expect tab.is_visible("16 purchases, one elephant")
  tab.click("Another bill")
  wait(1s)
  expect tab.address() != "/?seed=1" and tab.texts(css(".price")) != prices
  expect head_count(tab) == (0, 0, 0) and tab.bounding_box(css("#show")).y.abs() < 1.0
  tab.back()
  expect tab.address() == "/?seed=1" and tab.texts(css(".price")) == prices
}

test "the same bill can be watched again" {
  tab = open_show()
  scroll(tab, 99_999.0)
  tab.click("The same again")
  wait(1s)
  expect tab.address() == "/?seed=1" and head_count(tab) == (0, 0, 0)
  expect tab.bounding_box(css("#show")).y.abs() < 1.0
}
