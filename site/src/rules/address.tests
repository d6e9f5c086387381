test "an order comes back the same from the address, and from the form" (
  lines: List<(List<u8>, u8)>,
) {
  alphabet = "aZ7 -&'’".chars.list()
  rows = [Row { name: "hat", shillings: "1" }]
    + lines[..min(9, lines.size)].map(((letters, pence)) => Row {
      name: "{letters[..min(17, letters.size)].map(letter => "{alphabet[letter % 8]}").join("")}x",
      shillings: "{pence % 2}",
      pence: "{1 + pence % 11}",
    })

  order = Order.read(rows) else panic("that order is refused")
  expect decode(encode(order)) == order and Order.read(order.rows()) == order
}

test "an address is held to the form's rules" {
  expect decode("Goose.12.6_1 lb tea..8").map(order => encode(order)) == "goose.12.6_1 lb tea.0.8"
  eleven_lines = List.filled(11, "tea.0.1").join("_")
  for text in [
    "",
    "..",
    "tea",
    "tea.1",
    "tea.1.4.5",
    "tea.1.0_",
    "tea.0.12",
    "tea.20.0",
    "hat.15.0_boots.5.0",
    "a<b.1.0",
    eleven_lines,
  ] {
    expect decode(text) is none
  }
}

// These are as a browser sends them, and most mean something in an address.
pub const scraps: List<Text> = [
  "&", "&", "#", "=", "?", "+", "%", "%20", "%26", "%zz", "%E9", "%C3%A9", "/", "\\", ";", "_", ".",
  "tea.1.0", "meat=no", "meat=yes", "order=", "seeds", "Boots",
]

test "whatever an order has in it, a seed is all that its address gains or loses" (
  picks: List<u8>,
  seed: Int,
) {
  query = "order={picks.map(pick => scraps[pick % scraps.size]).join("")}"
  seeded = with_seed("/?{query}", seed).replace("%5C", "\\")
  expect seeded == if query.has('#') { "?seed={seed}&{query}" } else { "?{query}&seed={seed}" }
}
