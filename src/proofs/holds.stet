// Terms and lemmas that are only needed inside the proof about clashes of holds.
part of holds

// The beat on which the step at `at` starts, or would start if there were one more.
spec fn start_of(steps: [Timed], at: Int) -> Beats {
  if 0 < at <= steps.size { steps[at - 1].beat + steps[at - 1].move.beats } else { 1 }
}

// Whether a partner is skating the step at `at` on this beat, or has just finished their last.
spec fn is_at(steps: [Timed], at: Int, beat: Beats) -> Bool {
  if 0 <= at < steps.size {
    start_of(steps, at) <= beat < start_of(steps, at + 1)
  } else {
    at == steps.size and beat == start_of(steps, at)
  }
}

proof fn in_order(steps: [Timed]) {
  require timing.is_unbroken(steps)
  claim every i in 0..steps.size {
    1 <= steps[i].beat and every j in 0..i { steps[j].beat + steps[j].move.beats <= steps[i].beat }
  }

  if steps.size > 0 { in_order(steps[..steps.size - 1]) }
}

// While a step lasts, no other starts or has a say in the hold.
proof fn only_step_then(steps: [Timed], at: Int) {
  require timing.is_unbroken(steps) and 0 <= at < steps.size

  spec step = steps[at]
  claim every clash: Clash {
    if step.beat <= clash.beat < step.beat + step.move.beats {
      starts_a_step(steps, clash.beat) == (clash.beat == step.beat)
        and has_hold(steps, clash.beat, clash.lead) == (hold_on(step, clash.beat) == clash.lead)
        and has_hold(steps, clash.beat, clash.follow) == (hold_on(step, clash.beat) == clash.follow)
    }
  }
}
