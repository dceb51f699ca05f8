// The steps of an approved program. Only this module can make one, and a stored one is checked
// again as it's read.
import json { Json }
import ./pair { Pair }
import ./timing { MusicBeats }
import ./track { Step, Track }

pub type Approved { pub readonly tracks: Pair<Track> }
  // Both partners have the same total beats.
  claim @tracks.lead.steps.sum(step => step.move.beats)
    == @tracks.follow.steps.sum(step => step.move.beats)

  // Each step begins as the previous one ends.
  claim every at in 1..@tracks.lead.steps.size {
    @tracks.lead.steps[at].move.start == @tracks.lead.steps[at - 1].move.end
  }
  claim every at in 1..@tracks.follow.steps.size {
    @tracks.follow.steps[at].move.start == @tracks.follow.steps[at - 1].move.end
  }

pub Approved is Json { is_saved = true }

pub type Fault = no_steps | not_connected | uneven_beats | wrong_length

fn connects(steps: [Step]) -> Bool {
  every at in 1..steps.size { steps[at - 1].move.end == steps[at].move.start }
}

// Returns what stops these steps from being approved.
pub fn fault(tracks: Pair<Track>, music: MusicBeats?) -> Fault? {
  if tracks.lead.steps.is_empty() { return :no_steps }
  if not (connects(tracks.lead.steps) and connects(tracks.follow.steps)) { return :not_connected }
  total = timing.total_beats(tracks.lead.steps)
  if total != timing.total_beats(tracks.follow.steps) { return :uneven_beats }
  if music is some(length) and total != length { return :wrong_length }
  none
}

pub spec fn can_be_skated(lead: [Step], follow: [Step]) -> Bool {
  lead.size > 0
    and lead.sum(step => step.move.beats) == follow.sum(step => step.move.beats)
    and (every at in 1..lead.size { lead[at].move.start == lead[at - 1].move.end })
    and (every at in 1..follow.size { follow[at].move.start == follow[at - 1].move.end })
}

// Whether both partners finish with the music, if there is any.
pub spec fn ends_with_music(tracks: Pair<Track>, music: MusicBeats?) -> Bool {
  if music is some(length) {
    tracks.lead.steps.sum(step => step.move.beats) == length
      and tracks.follow.steps.sum(step => step.move.beats) == length
  }
}

pub fn approve(tracks: Pair<Track>, music: MusicBeats?) -> Approved {
  spec is_sound = can_be_skated(tracks.lead.steps, tracks.follow.steps)
  claim succeeds == (is_sound and ends_with_music(tracks, music))
  claim if succeeds { result.tracks == tracks }

  // The length is only blamed if nothing else is wrong.
  claim (fails Fault.wrong_length) == (is_sound and not ends_with_music(tracks, music))

  if fault(tracks, music) is some(found) { fail found }
  Approved { tracks }
}
