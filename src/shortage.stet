// What the last search for space learned, when it failed. A search holds up all other changes, so
// the thousands of crashes of a bad release mustn't each repeat it.

// After this long, more samples may have become spare.
const lifetime = 10s

pub data Shortage {
  found_at: Moment,
  spare: Int,  // All that the search could have freed, in bytes.
}

// Whether a search for this many bytes would only fail again.
pub fn Shortage.rules_out(self, needed: Int, now: Moment) -> Bool {
  needed > @spare and @found_at <= now < @found_at + lifetime
}
