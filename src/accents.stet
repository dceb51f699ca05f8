// An accent is a moment in the music on which one partner's step is meant to start.
import json { Json }
import ./moves { Beats }
import ./names { Name }
import ./pair { Pair, Partner }
import ./timing { Timed }

pub type Beat = Beats where 1 <= it
pub data Accent is Json { name: Name, beat: Beat, partner: Partner, step_id: Int }

pub const max_accents = 200
pub type Accents = List<Accent> where it.size <= max_accents

pub type State = on_its_step | step_moved | step_removed

// `step` is the intended one, with the beat on which it starts now.
pub data Checked is Json { accent: Accent, state: State, step: Timed? }

// Whether an accent's state and step are true to its own partner's steps.
pub spec fn is_true_to(checked: Checked, steps: Pair<List<Timed>>) -> Bool {
  Checked { accent, state, step } = checked
  own = steps.of(accent.partner)
  match step {
    none => state is :step_removed and not own.any(each => each.id == accent.step_id)
    some(found) => own.has(found)
      and found.id == accent.step_id
      and state == if found.beat == accent.beat { :on_its_step } else { :step_moved }
  }
}

pub fn check(accent: Accent, steps: Pair<List<Timed>>) -> Checked {
  claim result.accent == accent and is_true_to(result, steps)

  step = timing.find_step(steps.of(accent.partner), accent.step_id)
  state: State = match step {
    none => :step_removed
    some(found) => if found.beat == accent.beat { :on_its_step } else { :step_moved }
  }

  Checked { accent, state, step }
}

pub spec fn are_checked(checked: [Checked], accents: [Accent], steps: Pair<List<Timed>>) -> Bool {
  checked.size == accents.size
    and every at, each in checked { each.accent == accents[at] and is_true_to(each, steps) }
}

pub fn check_all(accents: [Accent], steps: Pair<List<Timed>>) -> List<Checked> {
  claim are_checked(result, accents, steps)

  accents.map(accent => check(accent, steps))
}
