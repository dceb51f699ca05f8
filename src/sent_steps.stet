// One partner's steps as a coach sends them, and how they become part of a phrase.
import error
import json { Json }
import server/db { Tx }
import ./moves { Move }
import ./names
import ./pair { Partner }
import ./phrase { Part, PhraseStep, PhraseStepId, max_phrase_steps }

// A step that has no id is a new one.
pub data SentStep is Json { id: PhraseStepId? = none, move: Move }
pub type SentPart = List<SentStep> where 1 <= it.size <= max_phrase_steps

// `known` are the steps that this partner had before, which alone may be named by their ids.
pub fn accept(edit tx: Tx, partner: Partner, sent: SentPart, known: [PhraseStep]) -> Part {
  claim if succeeds { are_as_sent(result, sent, known) and phrase.connects(result) }

  check_names(partner, sent, known)
  steps = with_ids(partner, sent, known, fresh_ids(edit tx, sent.size))
  check_connected(partner, steps)
  steps
}

// Whether these have the moves that were sent, and each step that was named keeps its id. That has
// to be one of the `known` ones, which no earlier step has.
spec fn are_as_sent(steps: [PhraseStep], sent: [SentStep], known: [PhraseStep]) -> Bool {
  steps.size == sent.size and every at, step in sent {
    steps[at].move == step.move
      and if step.id is some(id) {
        steps[at].id == id
          and known.any(each => each.id == id)
          and not steps[..at].any(each => each.id == id)
      }
  }
}

fn check_names(partner: Partner, sent: SentPart, known: [PhraseStep]) {
  known_names = known.map(step => step.move.name[..])
  for at, step in sent {
    names.check_step_name("{partner}[{at}].move.name", step.move.name, known_names)
  }
}

pub fn fresh_ids(edit tx: Tx, count: Size) -> List<Int> {
  tx.execute_all<Int>("select nextval('phrase_step_id') from generate_series(1, {count})")
}

// A new step takes the id at its own position in `fresh`.
fn with_ids(partner: Partner, sent: SentPart, known: [PhraseStep], fresh: [Int]) -> Part {
  claim if succeeds { are_as_sent(result, sent, known) }

  var steps = List<PhraseStep>()
  for at, step in sent {
    if step.id is some(id)
        and (not known.any(each => each.id == id) or steps.any(each => each.id == id)) {
      fail error.bad_request(
        "{partner}[{at}] has an id that's repeated, or isn't one of that partner's in this phrase.",
        code: "unknown_step",
      )
    }

    steps.push(PhraseStep { id: step.id else PhraseStepId(fresh[at]), move: step.move })
  }

  steps
}

fn check_connected(partner: Partner, steps: Part) {
  if phrase.first_break(steps) is some(at) {
    fail error.bad_request(
      "{partner}[{at}] doesn't begin as the previous step ends.",
      code: "phrase_not_connected",
    )
  }
}
