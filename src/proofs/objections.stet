part of objections

// Only one list meets `is_listing`, so it depends on nothing but the sender's own templates.
pub proof fn listing_is_unique(
  state: State,
  sender: Str,
  parts: [Part],
  one: [EarlierObjection],
  other: [EarlierObjection],
) {
  require is_listing(state, sender, parts, one), is_listing(state, sender, parts, other)
  claim identical(one, other)

  listings_begin_alike(state, sender, parts, one, other, min(one.size, other.size))
}

proof fn listings_begin_alike(
  state: State,
  sender: Str,
  parts: [Part],
  one: [EarlierObjection],
  other: [EarlierObjection],
  count: Int,
) {
  require is_listing(state, sender, parts, one), is_listing(state, sender, parts, other)
  require 0 <= count <= min(one.size, other.size)
  claim every at in 0..count { identical(one[at], other[at]) }
  decreases count

  if count > 0 {
    spec at = count - 1
    listings_begin_alike(state, sender, parts, one, other, at)
    prove is_objected(state, (sender, one[at].id), parts)
  }
}
