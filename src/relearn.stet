// What a skater who knows one set of steps has to do to learn another.
import json { Json }
import ./timing { Timed }

// A step that's been both changed and moved counts as changed.
pub type Reason = new | changed | moved

// `was` is the same step as the skater learned it.
pub data Lesson is Json { reason: Reason, step: Timed, was: Timed? }

pub data Changes is Json { relearn: List<Lesson>, dropped: List<Timed> }

// Twins are the very same move on the same beat, so a skater can't tell them apart.
fn are_twins(one: Timed, other: Timed) -> Bool { one.beat == other.beat and one.move == other.move }

// Returns the steps whose ids aren't among `others`.
fn only_in(steps: [Timed], others: [Timed]) -> List<Timed> {
  steps.filter(step => not others.any(other => other.id == step.id))
}

spec fn has_id(steps: [Timed], id: Int) -> Bool { steps.any(step => step.id == id) }

spec fn skates(steps: [Timed], step: Timed) -> Bool {
  any each in steps { each.move == step.move and each.beat == step.beat }
}

fn lesson(learned: [Timed], step: Timed) -> Lesson {
  was = timing.find_step(learned, step.id)
  reason: Reason = match was {
    none => :new
    some(before) => if before.move == step.move { :moved } else { :changed }
  }

  Lesson { reason, step, was }
}

spec fn has_its_reason(lesson: Lesson, learned: [Timed]) -> Bool {
  match lesson.was {
    none => lesson.reason is :new and not learned.any(each => each.id == lesson.step.id)
    some(was) => learned.has(was)
      and was.id == lesson.step.id
      and lesson.reason == if was.move == lesson.step.move { :moved } else { :changed }
  }
}

spec fn is_taken_out(step: Timed, relearn: [Lesson], dropped: [Timed]) -> Bool {
  dropped.has(step) or relearn.any(each => each.was == step)
}

// Whether a skater who knows `learned`, takes out each dropped step and each `was`, and puts in
// each step to relearn, has exactly the moves of `now` on its beats.
spec fn leads_to(relearn: [Lesson], dropped: [Timed], learned: [Timed], now: [Timed]) -> Bool {
  none_is_missing = every step in now {
    relearn.any(each => each.step == step) or any was in learned {
      was.move == step.move and was.beat == step.beat and not is_taken_out(was, relearn, dropped)
    }
  }

  none_is_extra = (every each in relearn { now.has(each.step) })
    and every was in learned { is_taken_out(was, relearn, dropped) or skates(now, was) }

  // Each step is put in on a beat that's free.
  none_is_doubled = every at, each in relearn {
    (every earlier in 0..at { relearn[earlier].step.beat != each.step.beat })
      and every was in learned {
        was.beat != each.step.beat or is_taken_out(was, relearn, dropped)
      }
  }

  none_is_missing and none_is_extra and none_is_doubled
}

// Whether `step` is only in `own`, and no step that's only in `others` is that move on that beat.
spec fn is_unmatched(step: Timed, own: [Timed], others: [Timed]) -> Bool {
  not has_id(others, step.id) and not any other in others {
    other.move == step.move and other.beat == step.beat and not has_id(own, other.id)
  }
}

// Whether `relearn` and `dropped` are what to tell a skater who knows `learned`.
pub spec fn tells(relearn: [Lesson], dropped: [Timed], learned: [Timed], now: [Timed]) -> Bool {
  is_same_part = learned.size == now.size and every at, step in now {
    learned[at].move == step.move and learned[at].beat == step.beat
  }

  if is_same_part { return relearn.is_empty() and dropped.is_empty() }

  has_reasons = every each in relearn { now.has(each.step) and has_its_reason(each, learned) }
  lists_lessons = every step in now {
    differs = any was in learned { was.id == step.id and was != step }
    relearn.any(each => each.step == step) == (differs or is_unmatched(step, now, learned))
  }

  lists_drops = (every was in dropped { learned.has(was) })
    and every was in learned { dropped.has(was) == is_unmatched(was, learned, now) }

  has_reasons and lists_lessons and lists_drops
}

pub fn compare(learned: [Timed], now: [Timed]) -> Changes {
  proved require timing.are_distinct(learned) and timing.are_distinct(now)
  claim tells(result.relearn, result.dropped, learned, now)
  claim leads_to(result.relearn, result.dropped, learned, now)

  // A step that's still in the program is never dropped.
  claim every was in result.dropped { not now.any(step => step.id == was.id) }

  if learned.size == now.size and every at, step in now { are_twins(learned[at], step) } {
    return Changes { relearn: [], dropped: [] }
  }

  // If a new step takes the place of its twin, there's nothing to learn or to drop.
  (added, removed) = (only_in(now, learned), only_in(learned, now))
  relearn = now.map(step => lesson(learned, step)).filter(each => match each.was {
    some(was) => not are_twins(was, each.step)
    none => not removed.any(was => are_twins(was, each.step))
  })

  dropped = removed.filter(was => not added.any(step => are_twins(was, step)))
  Changes { relearn, dropped }
}
