// Splices that say which section a phrase was.
import keys
import server/scenarios { Reply }
import ./clients { Program, add_coach, add_phrase, add_program, column, fake_keys, with_server }

with scenarios
with Keys, keys.KeyChecks = fake_keys()

const push_and_close: Str = "Bh>Lh:2 Lh>Bh:2"

fn expect_ids(draft: Reply, ids: Str) {
  for partner in ["lead", "follow"] { expect column(draft, "steps.{partner}", "id") == ids }
}

// Each piece of feedback's state, and the beat of its step if it has one.
fn feedback_on(program: Program) -> List<Text> {
  listed = program.coach.get("{program.path}/feedback")
  List.filled_by(listed.int_at("items.size"), at => {
    state = listed.text_at("items.{at}.state")
    if state == "set_aside" { state } else { "{state} {listed.text_at("items.{at}.step.beat")}" }
  })
}

test "feedback and accents follow a section that changes places with its mirror image" {
  partner = each("lead", "follow")
  with_server(() => {
    ann = add_coach("ann")
    pattern = add_phrase(ann, push_and_close)
    program = add_program(ann, [pattern, -pattern])
    _ = (program.comment(ann, partner, 1), program.set_accents([(1, 1)], partner))

    (before, body) = (program.draft(), program.splice_json(0, 2, [-pattern, pattern], [1, 0]))
    preview = ann.post("{program.path}/splices/preview", body)
    expect program.draft().body == before.body

    swapped = ann.post("{program.path}/splices", body)
    expect swapped.status() == 200 and swapped.body == preview.body
    expect_ids(swapped, "3 4 1 2")
    expect feedback_on(program) == ["attached 5.00"]
    expect column(swapped, "accents", "state") == "step_moved"
  })
}
