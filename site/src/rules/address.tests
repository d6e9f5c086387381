// These are as a browser sends them, and most mean something in an address.
pub const scraps: List<Text> = [
  "&", "&", "#", "=", "?", "+", "%", "%20", "%26", "%zz", "%E9", "%C3%A9", "/", "\\", ";", "_", ".",
  "tea.1.0", "meat=no", "meat=yes", "order=", "seeds", "Boots",
]

test "whatever an order has in it, a seed is all that its address gains or loses" (
  picks: List<u8>,
  seed: Int,
) {
  query = "order={picks.map(pick => scraps[pick % scraps.size]).join("")}"
  seeded = with_seed("/?{query}", seed).replace("%5C", "\\")
  expect seeded == if query.has('#') { "?seed={seed}&{query}" } else { "?{query}&seed={seed}" }
}
