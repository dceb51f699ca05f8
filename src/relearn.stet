// What a skater who knows one set of steps has to do to learn another.
import json { Json }
import ./timing { Timed }

// A step that's been both changed and moved counts as changed.
pub type Reason = new | changed | moved

// `was` is the same step as the skater learned it.
pub data Lesson is Json { reason: Reason, step: Timed, was: Timed? }

pub data Changes is Json { relearn: List<Lesson>, dropped: List<Timed> }

// Ids don't matter here. If a step is replaced by an exact twin, there's nothing to learn.
fn has_twin(steps: [Timed], step: Timed) -> Bool {
  steps.any(each => each.beat == step.beat and each.move == step.move)
}

spec fn skates(steps: [Timed], step: Timed) -> Bool {
  any each in steps { each.move == step.move and each.beat == step.beat }
}

fn lesson(learned: [Timed], step: Timed) -> Lesson {
  was = timing.find_step(learned, step.id)
  reason: Reason = match was {
    none => :new
    some(before) => if before.move == step.move { :moved } else { :changed }
  }

  Lesson { reason, step, was }
}

pub fn compare(learned: [Timed], now: [Timed]) -> Changes {
  // A step is to be relearned exactly when they don't already skate that move on that beat.
  claim every step in now {
    skates(learned, step) or result.relearn.any(each => each.step == step)
  }

  claim every each in result.relearn { now.has(each.step) and not skates(learned, each.step) }

  // Nothing that they skate now goes away without their being told.
  claim every was in learned {
    skates(now, was)
      or result.dropped.has(was)
      or result.relearn.any(each => each.step.id == was.id)
  }

  relearn = now.filter(step => not has_twin(learned, step)).map(step => lesson(learned, step))
  dropped = learned.filter(was => {
    not has_twin(now, was) and not relearn.any(each => each.step.id == was.id)
  })

  Changes { relearn, dropped }
}
