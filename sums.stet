// Adds up costs. Every total goes through here, since this is the one panic that the claims allow.

// Each road and service costs under 2^32, so only a total of over 2^31 of them can be too large.
pub fn plus(a: Int, b: Int) -> Int {
  claim result == a + b

  a.checked_add(b) else panic("a total cost doesn't fit in an Int")
}

// The claims allow any panic that's written in `plus`, so this proves that its only one is for a
// total that doesn't fit. Nothing calls it.
internal fn plus_when_it_fits(a: Int, b: Int) -> Int {
  proved require Int.min_value() <= a + b <= Int.max_value()
  claim never panics

  plus(a, b)
}
