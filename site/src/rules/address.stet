// Adds a seed to an address whose order can't be read.

// Returns the address from its `?` on, with this seed in place of any other. The rest is left as it
// was typed, since a plain & or # may have split the order, and there's no telling where it ends.
pub fn with_seed(address: Str, seed: Int) -> Text {
  // A browser sends a backslash as it is, but a link can't have one.
  link = address.replace("\\", "%5C")
  (before_fragment, fragment) = link.cut('#')
  query = before_fragment.cut('?').1 else ""
  kept =
    query.split('&').list().filter(part => part.cut('=').0.percent_decode() != "seed").join("&")

  // Where a # has split the order, the seed goes first, so as not to come between its halves.
  match fragment {
    some(rest) => "?seed={seed}&{kept}#{rest}"
    none => "?{kept}&seed={seed}"
  }
}

expect with_seed("/penny/?seed=x&order=a&&b?", 7) == "?order=a&&b?&seed=7"
expect with_seed("/?order=no%20#2\\3.1.0&seed=x", 7) == "?seed=7&order=no%20#2%5C3.1.0&seed=x"
