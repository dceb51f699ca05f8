// Where steps fall in the music. The first beat is 1, as musicians count.
import json { Json }
import ./moves { Beats, Move }
import ./track { Step }

pub fn total_beats(steps: [Step]) -> Beats { steps.sum(step => step.move.beats) }

// A step, and the beat on which it starts.
pub data Timed is Json { id: Int, beat: Beats, move: Move }

pub fn timed(steps: [Step]) -> List<Timed> {
  claim result.size == steps.size
  claim every at, step in steps {
    result[at].id == step.id
      and result[at].move == step.move
      and result[at].beat == 1 + steps[..at].sum(each => each.move.beats)
  }

  var placed = List<Timed>(), beat: Beats = 1
  for step in steps {
    placed.push(Timed { id: step.id, beat, move: step.move })
    beat += step.move.beats
  }

  placed
}

pub fn find_step(steps: [Timed], id: Int) -> Timed? { steps.first_where(step => step.id == id) }
