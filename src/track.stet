// One partner's steps through a whole program.
//
// Feedback and accents name a step by its id, so this module decides where they go. An id always
// stands for the same step of a phrase, and is never given out again once that step is removed.
import json { Json }
import ./moves { Move }
import ./pairing { Home, Place }
import ./phrase { PhraseStep, PhraseStepId }

// A phrase that's used twice has two steps here for each of its own, with the same `source`.
pub data Step is Json { id: Int, source: PhraseStepId, move: Move }

pub type Track { pub readonly steps: List<Step> = [], pub readonly next_id: Int = 1 }
  claim every step in @steps { step.id < @next_id }
  // allow(slow-guard): A program has at most 1,000 steps for each partner.
  claim every i in 0..@steps.size {
    every j in 0..i { @steps[i].id != @steps[j].id }
  }

pub Track is Json

pub fn Track.new() -> Track { Track {} }

pub fn Track.has(self, id: Int) -> Bool { @steps.any(step => step.id == id) }

// Whether each id that `earlier` had given out still stands for the same step, or for none.
pub spec fn Track.keeps_ids_of(self, earlier: Track) -> Bool {
  @next_id >= earlier.next_id and every step in @steps {
    step.id >= earlier.next_id
      or earlier.steps.any(was => was.id == step.id and was.source == step.source)
  }
}

// The home of each step in a passage, and of each in its replacement.
pub data Homes { before: List<Home>, after: List<Home> }

spec fn Homes.have_same_origin(self, was: Int, now: Int) -> Bool {
  0 <= was < @before.size and 0 <= now < @after.size and @before[was].origin == @after[now].origin
}

// Whether each of `removed` keeps its id in `added` if that has the same step with the same
// origin, and is otherwise gone from this track. The rest of `added` are new since `earlier`.
pub spec fn Track.passes_on(
  self,
  earlier: Track,
  removed: [Step],
  added: [Step],
  homes: Homes,
) -> Bool {
  (every i, was in removed {
    if any at, step in added { step.source == was.source and homes.have_same_origin(i, at) } {
      any at, step in added { step.id == was.id and homes.have_same_origin(i, at) }
    } else {
      not @steps.any(step => step.id == was.id)
    }
  })
    and every at, step in added {
      step.id >= earlier.next_id
        or any i, was in removed { step.id == was.id and homes.have_same_origin(i, at) }
    }
}

// Whether a step is there twice, with the same origin or with none.
pub spec fn has_repeat(steps: [Step], homes: [Home]) -> Bool {
  homes.size == steps.size and any i in 0..steps.size {
    any j in 0..i {
      steps[i].source == steps[j].source and homes[i].origin == homes[j].origin
    }
  }
}

// Returns this track with `wanted` in place of the steps in `start..end`. Those that `wanted` has
// too keep their ids, even if they've been mirrored, edited or reordered, so long as their homes
// have the same origin.
pub fn Track.replaced(self, start: Size, end: Size, wanted: [PhraseStep], homes: Homes) -> Track {
  require start <= end <= @steps.size
  require homes.before.size == end - start and homes.after.size == wanted.size

  // The passage is what was asked for, and the rest is as it was.
  claim if succeeds {
    result.steps.size == @steps.size - (end - start) + wanted.size
      and result.steps[..start] == @steps[..start]
      and result.steps[start + wanted.size..] == @steps[end..]
      and every at, step in wanted {
        result.steps[start + at].move == step.move and result.steps[start + at].source == step.id
      }
  }

  // Feedback stays with a step that's still there, and is set aside if it isn't.
  claim if succeeds {
    result.passes_on(self, @steps[start..end], result.steps[start..start + wanted.size], homes)
  }

  // Feedback never lands on another step, now or after a later change.
  claim if succeeds { result.keeps_ids_of(self) }

  // It's only refused if the passage has a step twice.
  claim if fails { has_repeat(@steps[start..end], homes.before) }

  removed = @steps[start..end]
  paired = pairing.pair_up(
    List.filled_by(removed.size, at => Place {
      source: removed[at].source,
      home: homes.before[at],
    }),
    List.filled_by(wanted.size, at => Place { source: wanted[at].id, home: homes.after[at] }),
  )

  var passage = List<Step>(), next_id = @next_id
  for done, step in wanted {
    invariant next_id >= @next_id and passage.size == done
    invariant every at in 0..done {
      passage[at].move == wanted[at].move and passage[at].source == wanted[at].id
    }

    invariant every at in 0..done {
      match paired[at] {
        some(was) => passage[at].id == removed[was].id
        none => @next_id <= passage[at].id < next_id
      }
    }

    // No id is used twice.
    invariant every i in 0..passage.size {
      every j in 0..i { passage[i].id != passage[j].id }
    }

    var id = next_id
    if paired[done] is some(was) { id = removed[was].id } else { next_id += 1 }
    passage.push(Step { id, source: step.id, move: step.move })
  }

  Track { steps: @steps[..start] + passage + @steps[end..], next_id }
}
