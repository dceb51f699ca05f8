// Which steps of a passage are still there in its replacement, and where.
//
// A phrase may be used several times, and its copies have the same steps, so a step may be on each
// side more than once. Those are paired in order, but no step leaves a section that's still there.
// A new phrase and its origin, the section that it was, are paired apart from all the rest.
import ./phrase { PhraseStepId }

part proofs/pairing

// The use of a phrase that a step is skated in. If a new phrase has an origin, both it and that
// section have the section's number here.
pub data Home { phrase_id: Int, is_mirrored: Bool, origin: Int? = none }
pub data Place { source: PhraseStepId, home: Home }

// Whether these count as the same step. Steps with different origins never do.
fn Place.matches(self, other: Place) -> Bool {
  @source == other.source and @home.origin == other.home.origin
}

// A passage repeats a step, and there's no telling which of the repeats were meant to stay.
pub data Ambiguous {}

// How many of `places` are this step in this phrase, either way round.
fn in_phrase(places: [Place], step: Place) -> Int {
  places.count(each => each.matches(step) and each.home.phrase_id == step.home.phrase_id)
}

// Whether a step may pass to its own phrase the other way round. If the passage has it both ways,
// each may have been mirrored where it stands.
fn may_turn(was: Place, before: [Place], after: [Place]) -> Bool {
  after.count(each => each == was) < before.count(each => each == was)
    or before.count(each => each == was) < in_phrase(before, was)
}

spec fn has_repeat(places: [Place]) -> Bool {
  any i in 0..places.size {
    any j in 0..i { places[i].matches(places[j]) }
  }
}

// Returns, for each of `after`, the position in `before` of the step that it still is.
pub fn pair_up(before: [Place], after: [Place]) -> List<Int?> {
  claim if succeeds {
    result.size == after.size and every at, pair in result {
      if pair is some(was) {
        0 <= was < before.size
          and before[was].matches(after[at])
          and every earlier in 0..at { result[earlier] != pair }
      }
    }
  }

  // A step that's still there isn't lost.
  claim if succeeds {
    every was, step in before {
      if after.any(now => now.matches(step)) { result.has(some(was)) }
    }
  }

  // A phrase that's used as often as before doesn't lose a step to a copy.
  claim if succeeds {
    every at, pair in result {
      if pair is some(was) and after[at].home.phrase_id != before[was].home.phrase_id {
        in_phrase(after, before[was]) < in_phrase(before, before[was])
      }
    }
  }

  // It's only refused if the passage has a step twice.
  claim if fails { has_repeat(before) }

  // A step only passes from a phrase that's now used less to one that's now used more.
  can_leave = before.map(was => in_phrase(after, was) < in_phrase(before, was))
  can_turn = before.map(was => may_turn(was, before, after))

  var spare = List.filled_by(before.size, was => was), paired = List<Int?>()
  for done, now in after {
    invariant paired.size == done
    invariant every was in spare { 0 <= was < before.size and not paired.has(some(was)) }
    invariant every was in 0..before.size { spare.has(was) or paired.has(some(was)) }
    invariant every i in 0..spare.size {
      every j in 0..i { spare[i] != spare[j] }
    }

    invariant has_repeat(before) or every was in spare {
      every at in 0..done { not may_become(before[was], after[at], before, after) }
    }

    has_room = in_phrase(after, now) > in_phrase(before, now)
    found = spare.find_where(was => {
      before[was].matches(now)
        and if before[was].home.phrase_id == now.home.phrase_id {
          before[was].home == now.home or can_turn[was]
        } else {
          can_leave[was] and has_room
        }
    })

    paired.push(if found is some(at) { some(spare.remove(at)) } else { none })
  }

  prove every was in spare {
    has_repeat(before) or not after.any(now => now.matches(before[was]))
  } by {
    lone_step_has_a_place(before, after, was)
  }

  if spare.any(was => after.any(now => now.matches(before[was]))) { fail Ambiguous {} }
  paired
}
