// Terms and lemmas that are only needed inside the proof about pairing.
part of pairing

spec fn may_become(was: Place, now: Place, before: [Place], after: [Place]) -> Bool {
  was.matches(now)
    and if was.home.phrase_id == now.home.phrase_id {
      was.home == now.home or may_turn(was, before, after)
    } else {
      in_phrase(after, was) < in_phrase(before, was)
        and in_phrase(after, now) > in_phrase(before, now)
    }
}

// If the passage has no repeats, each step that's still there has somewhere to go.
proof fn lone_step_has_a_place(before: [Place], after: [Place], was: Int) {
  require 0 <= was < before.size
  claim has_repeat(before)
    or not after.any(now => now.matches(before[was]))
    or after.any(now => may_become(before[was], now, before, after))
}
