// No meat or fish: on the bill, in the address and on the form.
import test_tabs { css, open_tab, role, wait }
import ./helpers {
  at_encore, at_title, cry, expect_empty_ring, finished_bill, meat_in, open_on_touch_screen,
  open_order, open_page, open_show, scroll_to, sum_of_bill, write,
}

with test_tabs

const no_meat = "No meat or fish"
const apples = "apples.1.6_lentils.0.9"

test "apples and lentils are made up with ham, unless the address says no meat" {
  set_time_limit(2m)
  plain = open_order("apples.1.6_lentils.0.9")
  expect finished_bill(plain)[2..4] == ["1 lb coffee | 2 | 8", "1 lb ham | 2 | 9"]

  tab = open_order("apples.1.6_lentils.0.9", is_meatless: true)
  scroll_to(tab, :rule_off, 2)
  expect 100.0 < tab.bounding_box(role(:heading, "two and threepence")).y < 400.0
  lines = finished_bill(tab)
  expect lines[..2] == ["apples | 1 | 6", "lentils | - | 9"] and meat_in(lines) == []
  expect sum_of_bill(tab) == 27 + (17 * 12 + 8) + 1

  tab.reload()
  expect finished_bill(tab) == lines
  other = open_page("/?order=apples.1.6_lentils.0.9&meat=no", browser: "a friend's")
  expect finished_bill(other) == lines and other.count(role(:alert)) == 0
}

test "a visitor who says no meat still gets their own ham" {
  set_time_limit(2m)
  plain = open_order("ham.2.6_bread.0.4")
  expect meat_in(finished_bill(plain)).any(line => line.starts_with("3 tins sardines"))

  tab = open_order("ham.2.6_bread.0.4", is_meatless: true)
  scroll_to(tab, :mount, 1)
  expect cry(tab) == "For the ham, half a crown!"
  expect tab.attribute(css(".stage .goods"), "data-shape") == "joint"
  expect tab.has_text(css(".headline", showing: "Sawn in half"), "half a crown")
  lines = finished_bill(tab)
  expect lines[..2] == ["ham | 2 | 6", "bread | - | 4"] and meat_in(lines) == ["ham | 2 | 6"]
  expect sum_of_bill(tab) == 34 + (17 * 12 + 1) + 1
}

test "a seed's bill keeps its bacon, whatever the address says of meat" {
  tab = open_page("/?seed=1&meat=no")
  expect tab.count(role(:alert)) == 0
  expect finished_bill(tab)[..2] == ["1 lb tea | 2 | 10", "1 lb bacon | 1 | 8"]
}

test "any other word for meat means unticked, and brings no notice" {
  set_time_limit(2m)
  tab = open_order("hat.0.6")
  lines = finished_bill(tab)
  expect lines.count(line => line.contains(" salmon |") or line.contains(" ham |")) == 2
  for word in ["perhaps", "", "No"] {
    tab.visit("/?order=hat.0.6&meat={word}")
    expect tab.count(role(:alert)) == 0 and finished_bill(tab) == lines
  }
}

test "a bad order keeps its tick, and one that needs meat is never performed without the tick" {
  set_time_limit(2m)
  needs_meat =
    "butter.0.1_tea.0.1_coffee.0.1_biscuits.0.1_cheese.0.1_peaches.0.1_eggs.0.1_cocoa.0.1"
  bad = each("hat.20.0", needs_meat)
  tab = open_tab("/?order={bad}&meat=no")
  for _ in 0..2 {
    expect tab.address().starts_with("/?order={bad}&meat=no&seed=")
    expect tab.has_text(css(".masthead [role=alert]"), "couldn't be read")
    expect tab.is_visible(role(:heading, "Breathtaking bacon"))
    expect tab.texts(css(".bill .serial"))[0].starts_with("No. ")
    tab.reload()
  }
}

test "the box starts unticked, and only a ticked one goes in the address" {
  set_time_limit(2m)
  is_ticked = each(false, true)
  tab = open_show()
  tab.click(at_title)
  expect not tab.is_checked(no_meat)
  write(tab, [("apples", "1", "6"), ("lentils", "", "9")])
  if is_ticked { tab.click(no_meat) }
  tab.click("Start the show")
  expect_empty_ring(tab)
  expect tab.address() == if is_ticked { "/?order={apples}&meat=no" } else { "/?order={apples}" }
  expect meat_in(finished_bill(tab)).is_empty() == is_ticked
}

test "the box is unticked without a good order, whatever the address says" {
  tab = open_tab(
    each("/?seed=1&meat=no", "/?order=hat.20.0&meat=no", "/?order=hat.0.6&meat=perhaps")
  )
  tab.click(at_title)
  expect not tab.is_checked(no_meat)
}

test "cancelling keeps the tick, starting changes it, and Back restores it" {
  set_time_limit(2m)
  tab = open_order(apples, is_meatless: true)
  (address, lines) = (tab.address(), finished_bill(tab))
  for by_key in [true, false] {
    tab.click(at_encore)
    expect tab.is_checked(no_meat)
    tab.click(no_meat)
    if by_key { tab.press("escape") } else { tab.click("Cancel") }
    expect tab.address() == address and finished_bill(tab) == lines
  }

  tab.click(at_encore)
  expect tab.is_checked(no_meat)
  tab.click(no_meat)
  tab.click("Start the show")
  expect tab.address() == "/?order={apples}"
  expect finished_bill(tab)[2..4] == ["1 lb coffee | 2 | 8", "1 lb ham | 2 | 9"]
  tab.back()
  expect tab.address() == address and finished_bill(tab) == lines and meat_in(lines) == []
}

test "the same again keeps the tick, and another bill drops it" {
  set_time_limit(2m)
  tab = open_order(apples, is_meatless: true)
  (address, lines) = (tab.address(), finished_bill(tab))
  tab.click("The same again")
  expect_empty_ring(tab)
  expect tab.address() == address and finished_bill(tab) == lines

  tab.click("Another bill")
  expect tab.address().starts_with("/?seed=") and not tab.address().contains("meat")
  expect tab.texts(at_title) == ["Write your own bill"]
  tab.click(at_title)
  expect not tab.is_checked(no_meat)
  tab.click("Cancel")
  tab.back()
  expect tab.address() == address and finished_bill(tab) == lines
}

test "an order that can't be made up without meat is explained, and starts once it's mended" {
  set_time_limit(2m)
  keeps_tick = each(true, false)
  rest = "tea.0.1_coffee.0.1_biscuits.0.1_cheese.0.1_peaches.0.1_eggs.0.1_cocoa.0.1"
  tab = open_order("butter.0.1_{rest}")
  tab.click(at_title)
  tab.click(no_meat)
  expect tab.count(css(".fault")) == 0
  tab.click("Start the show")
  expect tab.texts(css(".fault")) == [
    "Mrs Pym can't make this up without meat or fish. Add 1s 3d to the prices, or untick the box.",
  ]
  expect tab.is_focused(no_meat) and tab.is_checked(no_meat)
  expect tab.address() == "/?order=butter.0.1_{rest}"

  if keeps_tick { write(tab, [("butter", "1", "4")]) } else { tab.click(no_meat) }
  expect tab.count(css(".fault")) == 0
  tab.click("Start the show")
  expect_empty_ring(tab)
  expect tab.address()
    == if keeps_tick { "/?order=butter.1.4_{rest}&meat=no" } else { "/?order=butter.0.1_{rest}" }
  expect meat_in(finished_bill(tab)).is_empty() == keeps_tick
}

test "an old receipt of the dearer wares is refused its tick, and told how much to add" {
  set_time_limit(2m)
  tab = open_show()
  tab.click(at_title)
  write(tab, [
    ("tea", "", "6"), ("butter", "", "7"), ("cheese", "", "4"), ("eggs", "", "6"),
    ("coffee", "", "5"), ("cocoa", "", "4"), ("biscuits", "", "3"), ("peaches", "", "6"),
    ("honey", "", "6"), ("oatmeal", "", "3"),
  ])
  tab.click(no_meat)
  tab.click("Start the show")
  expect tab.texts(css(".fault")) == [
    "Mrs Pym can't make this up without meat or fish. Add 1s 3d to the prices, or untick the box.",
  ]
  expect tab.address() == "/?seed=1"
}

// That the whole label can be brought into view is measured by test/order-form.mjs.
test "in the smallest windows, the box is reached by Tab, and ticked by Space or a tap on its label" {
  (width, height) = each((280, 480), (480, 320))
  tab = open_on_touch_screen("/?seed=1", width, height)
  tab.tap(at_title)

  // Each of the three lines has four stops, and then comes Add a line.
  for _ in 0..13 { tab.press("tab") }
  wait(1s)
  expect tab.is_focused(no_meat)
  (box, sheet) = (tab.bounding_box(css("#no-meat")), tab.bounding_box(css("#sheet")))
  expect sheet.y <= box.y and box.y + box.height <= sheet.y + sheet.height
  tab.press("space")
  expect tab.is_checked(no_meat)
  tab.press("space")
  expect not tab.is_checked(no_meat)

  // The label's middle is on its words, and clear of the box.
  label = tab.bounding_box(css(".no-meat"))
  expect box.x + box.width < label.x + label.width / 2.0
  tab.tap(css(".no-meat"))
  expect tab.is_checked(no_meat)
}
