// What a skater who knows one set of steps has to do to learn another.
import json { Json }
import ./timing { Timed }

// A step that's been both changed and moved counts as changed.
pub type Reason = new | changed | moved

// `was` is the same step as the skater learned it.
pub data Lesson is Json { reason: Reason, step: Timed, was: Timed? }

pub data Changes is Json { relearn: List<Lesson>, dropped: List<Timed> }

// Ids don't matter here. If a step is replaced by an exact twin, there's nothing to learn.
fn has_twin(steps: [Timed], step: Timed) -> Bool {
  steps.any(each => each.beat == step.beat and each.move == step.move)
}

spec fn skates(steps: [Timed], step: Timed) -> Bool {
  any each in steps { each.move == step.move and each.beat == step.beat }
}

fn lesson(learned: [Timed], step: Timed) -> Lesson {
  was = timing.find_step(learned, step.id)
  reason: Reason = match was {
    none => :new
    some(before) => if before.move == step.move { :moved } else { :changed }
  }

  Lesson { reason, step, was }
}

spec fn has_its_reason(lesson: Lesson, learned: [Timed]) -> Bool {
  match lesson.was {
    none => lesson.reason is :new and not learned.any(each => each.id == lesson.step.id)
    some(was) => learned.has(was)
      and was.id == lesson.step.id
      and lesson.reason == if was.move == lesson.step.move { :moved } else { :changed }
  }
}

spec fn is_taken_out(step: Timed, relearn: [Lesson], dropped: [Timed]) -> Bool {
  dropped.has(step) or relearn.any(each => each.was == step)
}

// Whether a skater who knows `learned`, takes out each dropped step and each `was`, and puts in
// each step to relearn, has exactly the moves of `now` on its beats.
spec fn leads_to(relearn: [Lesson], dropped: [Timed], learned: [Timed], now: [Timed]) -> Bool {
  none_is_missing = every step in now {
    relearn.any(each => each.step == step) or any was in learned {
      was.move == step.move and was.beat == step.beat and not is_taken_out(was, relearn, dropped)
    }
  }

  none_is_extra = (every each in relearn { now.has(each.step) })
    and every was in learned { is_taken_out(was, relearn, dropped) or skates(now, was) }

  // Each step is put in on a beat that's free.
  none_is_doubled = every at, each in relearn {
    (every earlier in 0..at { relearn[earlier].step.beat != each.step.beat })
      and every was in learned {
        was.beat != each.step.beat or is_taken_out(was, relearn, dropped)
      }
  }

  none_is_missing and none_is_extra and none_is_doubled
}

// Whether `relearn` and `dropped` are what to tell a skater who knows `learned`.
pub spec fn tells(relearn: [Lesson], dropped: [Timed], learned: [Timed], now: [Timed]) -> Bool {
  // A step is to be relearned exactly when they don't already skate that move on that beat.
  misses_none = every step in now {
    skates(learned, step) or relearn.any(each => each.step == step)
  }

  adds_none = every each in relearn {
    now.has(each.step) and not skates(learned, each.step) and has_its_reason(each, learned)
  }

  // Nothing that they skate now goes away without their being told.
  hides_none = every was in learned {
    skates(now, was) or dropped.has(was) or relearn.any(each => each.step.id == was.id)
  }

  // They're never told to drop a step that they still need, even if it has moved or changed.
  keeps_the_rest = every was in dropped {
    learned.has(was) and not skates(now, was) and not relearn.any(each => each.step.id == was.id)
  }

  misses_none and adds_none and hides_none and keeps_the_rest
}

pub fn compare(learned: [Timed], now: [Timed]) -> Changes {
  proved require timing.are_distinct(learned) and timing.are_distinct(now)
  claim tells(result.relearn, result.dropped, learned, now)
  claim leads_to(result.relearn, result.dropped, learned, now)

  // A step that's still in the program is never dropped.
  claim every was in result.dropped { not now.any(step => step.id == was.id) }

  relearn = now.filter(step => not has_twin(learned, step)).map(step => lesson(learned, step))
  dropped = learned.filter(was => {
    not has_twin(now, was) and not relearn.any(each => each.step.id == was.id)
  })

  Changes { relearn, dropped }
}
