// What the last search for space learned, when it failed. A search holds up all other changes, so
// the thousands of crashes of a bad release mustn't each repeat it.

// After this long, more samples may have become spare.
const lifetime = 10s

pub data Shortage {
  found_at: Moment,
  spare: Int,  // The most that's still worth searching for, in bytes.
}

// Whether a search for this many bytes would only fail again.
pub fn Shortage.rules_out(self, needed: Int, now: Moment) -> Bool {
  needed > @spare and @found_at <= now < @found_at + lifetime
}

// How far a change may search. A change that fails can't record its own shortage, so one that needs
// a long search has to wait until the one before it has been saved, or its failure has.
pub type Search =
  | short
  | long
  | cut_short(needed: Int)  // It was short, and that wasn't enough to find this many bytes.
