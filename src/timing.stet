// Where steps fall in the music. The first beat is 1, as musicians count.
import json { Json }
import ./moves { Beats, Move }
import ./pair { Pair }
import ./track { Step, Track }

// How long a program's music is.
pub type MusicBeats = Beats where 0 < it <= 64_000

pub fn total_beats(steps: [Step]) -> Beats { steps.sum(step => step.move.beats) }

// A step, and the beat on which it starts.
pub data Timed is Json { id: Int, beat: Beats, move: Move }

// The beat on which the next step would start.
pub fn Timed.end(self) -> Beats { @beat + @move.beats }

// Whether the first step starts on beat 1, and each of the others as the one before it ends.
pub spec fn is_unbroken(placed: [Timed]) -> Bool {
  every at, step in placed {
    step.beat == if at == 0 { 1 } else { placed[at - 1].beat + placed[at - 1].move.beats }
  }
}

// Whether `placed` are these steps, each on the beat where the one before it ends.
pub spec fn is_timing_of(placed: [Timed], steps: [Step]) -> Bool {
  placed.size == steps.size and every at, step in steps {
    placed[at].id == step.id
      and placed[at].move == step.move
      and placed[at].beat == 1 + steps[..at].sum(each => each.move.beats)
  }
}

// Whether each step has an id and a beat of its own.
pub spec fn are_distinct(placed: [Timed]) -> Bool {
  every i in 0..placed.size {
    every j in 0..i {
      placed[j].id != placed[i].id and placed[j].beat < placed[i].beat
    }
  }
}

pub fn timed(steps: [Step]) -> List<Timed> {
  claim is_timing_of(result, steps) and is_unbroken(result)
  claim every i in 0..result.size {
    every j in 0..i { result[j].beat < result[i].beat }
  }

  var placed = List<Timed>(), beat: Beats = 1
  for step in steps {
    placed.push(Timed { id: step.id, beat, move: step.move })
    beat += step.move.beats
  }

  placed
}

// Whether each partner is given their own steps.
pub spec fn are_timings_of(placed: Pair<List<Timed>>, tracks: Pair<Track>) -> Bool {
  is_timing_of(placed.lead, tracks.lead.steps) and is_timing_of(placed.follow, tracks.follow.steps)
}

pub fn both_timed(tracks: Pair<Track>) -> Pair<List<Timed>> {
  claim are_timings_of(result, tracks)
  claim are_distinct(result.lead) and are_distinct(result.follow)

  tracks.map(track => timed(track.steps))
}

pub fn find_step(steps: [Timed], id: Int) -> Timed? { steps.first_where(step => step.id == id) }
