// The steps of an approved program. Only this module can make one, and a stored one is checked
// again as it's read.
import json { Json }
import ./pair { Pair }
import ./timing { MusicBeats }
import ./track { Step, Track }

pub type Approved { pub readonly tracks: Pair<Track> }
  // Both partners have the same total beats.
  claim @tracks.lead.steps.sum(step => step.move.beats)
    == @tracks.follow.steps.sum(step => step.move.beats)

  // Each step begins as the previous one ends.
  claim every at in 1..@tracks.lead.steps.size {
    @tracks.lead.steps[at].move.start == @tracks.lead.steps[at - 1].move.end
  }
  claim every at in 1..@tracks.follow.steps.size {
    @tracks.follow.steps[at].move.start == @tracks.follow.steps[at - 1].move.end
  }

pub Approved is Json { is_saved = true }

pub type Fault = no_steps | not_connected | uneven_beats

fn connects(steps: [Step]) -> Bool {
  every at in 1..steps.size { steps[at - 1].move.end == steps[at].move.start }
}

// Returns what's wrong with these steps, whatever the music.
pub fn fault(tracks: Pair<Track>) -> Fault? {
  if tracks.lead.steps.is_empty() { return :no_steps }
  if not (connects(tracks.lead.steps) and connects(tracks.follow.steps)) { return :not_connected }
  if timing.total_beats(tracks.lead.steps) != timing.total_beats(tracks.follow.steps) {
    return :uneven_beats
  }

  none
}

pub spec fn can_be_skated(lead: [Step], follow: [Step]) -> Bool {
  lead.size > 0
    and lead.sum(step => step.move.beats) == follow.sum(step => step.move.beats)
    and (every at in 1..lead.size { lead[at].move.start == lead[at - 1].move.end })
    and (every at in 1..follow.size { follow[at].move.start == follow[at - 1].move.end })
}

// Whether both partners finish with the music, if there is any.
pub spec fn ends_with_music(tracks: Pair<Track>, music: MusicBeats?) -> Bool {
  if music is some(length) {
    tracks.lead.steps.sum(step => step.move.beats) == length
      and tracks.follow.steps.sum(step => step.move.beats) == length
  }
}

pub fn approve(tracks: Pair<Track>) -> Approved {
  claim succeeds == can_be_skated(tracks.lead.steps, tracks.follow.steps)
  claim if succeeds { result.tracks == tracks }

  if fault(tracks) is some(found) { fail found }
  Approved { tracks }
}

pub fn meets_music(tracks: Pair<Track>, music: MusicBeats?) -> Bool {
  // The length is only blamed if nothing else is wrong with the steps.
  proved require can_be_skated(tracks.lead.steps, tracks.follow.steps)
  claim result == ends_with_music(tracks, music)

  length = music else return true
  timing.total_beats(tracks.lead.steps) == length
}
