// Where the partners are in different holds at the same time.
import json { Json }
import ./moves { Beats, Hold }
import ./pair { Pair }
import ./timing { Timed }

part proofs/holds

pub data Clash is Json { beat: Beats, lead: Hold, follow: Hold }

spec fn starts_a_step(steps: [Timed], beat: Beats) -> Bool { steps.any(step => step.beat == beat) }

// Whether a partner starts a step in this hold on this beat, or is in the middle of one that starts
// and ends in it.
spec fn has_hold(steps: [Timed], beat: Beats, hold: Hold) -> Bool {
  any step in steps {
    step.move.start.hold == hold
      and (step.beat == beat
        or (step.beat < beat < step.beat + step.move.beats and step.move.end.hold == hold))
  }
}

// Whether a partner's last step ends in this hold, and this beat is their total plus 1.
spec fn finishes_in(steps: [Timed], beat: Beats, hold: Hold) -> Bool {
  steps.last() is some(last) and last.beat + last.move.beats == beat and last.move.end.hold == hold
}

spec fn is_on_a_step(clash: Clash, steps: Pair<List<Timed>>) -> Bool {
  clash.lead != clash.follow
    and (starts_a_step(steps.lead, clash.beat) or starts_a_step(steps.follow, clash.beat))
    and has_hold(steps.lead, clash.beat, clash.lead)
    and has_hold(steps.follow, clash.beat, clash.follow)
}

spec fn is_at_the_end(clash: Clash, steps: Pair<List<Timed>>) -> Bool {
  clash.lead != clash.follow
    and finishes_in(steps.lead, clash.beat, clash.lead)
    and finishes_in(steps.follow, clash.beat, clash.follow)
}

// Whether these are every clash and nothing else, in order, with no beat twice.
pub spec fn are_clashes_in(listed: [Clash], steps: Pair<List<Timed>>) -> Bool {
  (every clash: Clash {
    listed.has(clash) == (is_on_a_step(clash, steps) or is_at_the_end(clash, steps))
  }) and every at in 1..listed.size { listed[at - 1].beat < listed[at].beat }
}

// Returns the hold on a beat that falls within this step. There's none while it's being changed.
fn hold_on(step: Timed, beat: Beats) -> Hold? {
  hold = step.move.start.hold
  if beat == step.beat or step.move.end.hold == hold { hold } else { none }
}

pub fn clashes(steps: Pair<List<Timed>>) -> List<Clash> {
  proved require timing.is_unbroken(steps.lead) and timing.is_unbroken(steps.follow)
  claim are_clashes_in(result, steps)

  // This goes from one start of a step to the next, until either partner has finished.
  var found = List<Clash>(), beat: Beats = 1, lead_at = 0, follow_at = 0
  while lead_at < steps.lead.size and follow_at < steps.follow.size {
    invariant is_at(steps.lead, lead_at, beat) and is_at(steps.follow, follow_at, beat)
    invariant beat == start_of(steps.lead, lead_at) or beat == start_of(steps.follow, follow_at)
    invariant every clash: Clash {
      found.has(clash) == (clash.beat < beat and is_on_a_step(clash, steps))
    }

    invariant every at in 1..found.size { found[at - 1].beat < found[at].beat }

    proof only_step_then(steps.lead, lead_at)
    proof only_step_then(steps.follow, follow_at)
    (lead, follow) = (steps.lead[lead_at], steps.follow[follow_at])
    if hold_on(lead, beat) is some(one) and hold_on(follow, beat) is some(other) and one != other {
      found.push(Clash { beat, lead: one, follow: other })
    }

    beat = min(lead.end(), follow.end())
    if lead.end() == beat { lead_at += 1 }
    if follow.end() == beat { follow_at += 1 }
  }

  // A partner who has finished has no hold on any later beat.
  proof in_order(steps.lead)
  proof in_order(steps.follow)

  if steps.lead.last() is some(lead)
      and steps.follow.last() is some(follow)
      and lead.end() == follow.end()
      and lead.move.end.hold != follow.move.end.hold {
    found.push(Clash { beat: lead.end(), lead: lead.move.end.hold, follow: follow.move.end.hold })
  }

  found
}
