// One partner's steps through a whole program.
//
// Feedback and accents name a step by its id, so this module decides where they go. An id always
// stands for the same step of a phrase, and is never given out again once that step is removed.
import json { Json }
import ./moves { Move }
import ./phrase { PhraseStep, PhraseStepId }

// A phrase that's used twice has two steps here for each of its own, with the same `source`.
pub data Step is Json { id: Int, source: PhraseStepId, move: Move }

pub type Track { pub readonly steps: List<Step> = [], pub readonly next_id: Int = 1 }
  claim every step in @steps { step.id < @next_id }
  // allow(slow-guard): A program has at most 1,000 steps for each partner.
  claim every i in 0..@steps.size {
    every j in 0..i { @steps[i].id != @steps[j].id }
  }

pub Track is Json

pub fn Track.new() -> Track { Track {} }

pub fn Track.has(self, id: Int) -> Bool { @steps.any(step => step.id == id) }

// Whether each id that `earlier` had given out still stands for the same step, or for none.
pub spec fn Track.keeps_ids_of(self, earlier: Track) -> Bool {
  @next_id >= earlier.next_id and every step in @steps {
    step.id >= earlier.next_id
      or earlier.steps.any(was => was.id == step.id and was.source == step.source)
  }
}

// A step is skated several times in a passage and fewer times in its replacement, so there's no
// telling which of them were meant to stay.
pub data Ambiguous {}

// Returns this track with `wanted` in place of the steps in `from..to`. Those that `wanted` has too
// keep their ids, even if they've been mirrored, edited or reordered. Repeats are paired in order.
pub fn Track.replaced(self, from: Size, to: Size, wanted: [PhraseStep]) -> Track {
  require from <= to <= @steps.size

  // The passage is what was asked for, and the rest is as it was.
  claim if succeeds {
    result.steps.size == @steps.size - (to - from) + wanted.size
      and result.steps[..from] == @steps[..from]
      and result.steps[from + wanted.size..] == @steps[to..]
      and every at, step in wanted {
        result.steps[from + at].move == step.move and result.steps[from + at].source == step.id
      }
  }

  // Feedback stays with a step that's still there, and is set aside if it isn't.
  claim if succeeds {
    every was in @steps[from..to] {
      if wanted.any(step => step.id == was.source) {
        result.steps[from..from + wanted.size].any(step => step.id == was.id)
      } else {
        not result.steps.any(step => step.id == was.id)
      }
    }
  }

  // Feedback never lands on another step, now or after a later change.
  claim if succeeds { result.keeps_ids_of(self) }

  // It's only refused if the passage has a step twice.
  claim if fails {
    any i in from..to {
      any j in from..i { @steps[i].source == @steps[j].source }
    }
  }

  var spare = copy @steps[from..to], passage = List<Step>(), next_id = @next_id
  for done, step in wanted {
    invariant next_id >= @next_id and passage.size == done
    invariant every at in 0..done {
      passage[at].move == wanted[at].move and passage[at].source == wanted[at].id
    }

    invariant every was in spare { @steps[from..to].has(was) }
    invariant every was in @steps[from..to] {
      spare.has(was) or passage.any(now => now.id == was.id)
    }

    invariant every now in passage {
      @next_id <= now.id < next_id
        or @steps[from..to].any(was => was.id == now.id and was.source == now.source)
    }

    invariant every i in 0..spare.size {
      every j in 0..i { spare[i].id != spare[j].id }
    }

    invariant every i in 0..passage.size {
      every j in 0..i { passage[i].id != passage[j].id }
    }

    invariant every now in passage {
      every was in spare { now.id != was.id }
    }

    invariant every now in passage {
      now.id < @next_id or every was in spare { was.source != now.source }
    }

    var id = next_id
    if spare.find_where(was => was.source == step.id) is some(at) {
      id = spare.remove(at).id
    } else {
      next_id += 1
    }

    passage.push(Step { id, source: step.id, move: step.move })
  }

  if spare.any(was => wanted.any(step => step.id == was.source)) { fail Ambiguous {} }
  Track { steps: @steps[..from] + passage + @steps[to..], next_id }
}
