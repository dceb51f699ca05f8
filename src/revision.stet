// A change names the revision that its author was looking at, so that it can't undo someone else's
// change, hit a passage that has since moved, or be made twice by a retry.
import error
import json { Json }

// The body of a request that needs nothing else.
pub data Seen is Json { revision: Int }

pub fn check_current(seen: Int, current: Int) {
  if seen != current {
    fail error.conflict("This is now at revision {current}. Read it again.", code: "stale_revision")
  }
}
