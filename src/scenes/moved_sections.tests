// Splices that say which section a phrase was.
import keys
import server/scenarios { Reply }
import ./clients {
  Program, add_coach, add_phrase, add_program, column, copy_phrase, edit_phrase, fake_keys,
  once_saved, with_server,
}

with scenarios
with Keys, keys.KeyChecks = fake_keys()

const push_and_close: Str = "Bh>Lh:2 Lh>Bh:2"

fn expect_ids(draft: Reply, ids: Str) {
  for partner in ["lead", "follow"] { expect column(draft, "steps.{partner}", "id") == ids }
}

// Each piece of feedback's state, and the beat of its step if it has one.
fn feedback_on(program: Program) -> List<Text> {
  listed = program.coach.get("{program.path}/feedback")
  List.filled_by(listed.int_at("items.size"), at => {
    state = listed.text_at("items.{at}.state")
    if state == "set_aside" { state } else { "{state} {listed.text_at("items.{at}.step.beat")}" }
  })
}

test "feedback and accents follow a section that changes places with its mirror image" {
  partner = each("lead", "follow")
  with_server(() => {
    ann = add_coach("ann")
    pattern = add_phrase(ann, push_and_close)
    program = add_program(ann, [pattern, -pattern])
    _ = (program.comment(ann, partner, 1), program.set_accents([(1, 1)], partner))

    (before, body) = (program.draft(), program.splice_json(0, 2, [-pattern, pattern], [1, 0]))
    preview = ann.post("{program.path}/splices/preview", body)
    expect program.draft().body == before.body

    swapped = ann.post("{program.path}/splices", body)
    expect swapped.status() == 200 and swapped.body == once_saved(preview)
    expect_ids(swapped, "3 4 1 2")
    expect feedback_on(program) == ["attached 5.00"]
    expect column(swapped, "accents", "state") == "step_moved"
  })
}

test "sections are mirrored in place if the splice says so, or names none" {
  partner = each("lead", "follow")
  from: List<Int?> = if each(true, false) { [0, 1] } else { [] }
  with_server(() => {
    ann = add_coach("ann")
    pattern = add_phrase(ann, push_and_close)
    program = add_program(ann, [pattern, -pattern])
    _ = (program.comment(ann, partner, 1), program.set_accents([(1, 1)], partner))

    mirrored = program.splice(0, 2, [-pattern, pattern], from)
    expect_ids(mirrored, "1 2 3 4")
    expect feedback_on(program) == ["step_changed 1.00"]
    expect column(mirrored, "accents", "state") == "on_its_step"
  })
}

test "naming the repeat that stays settles an ambiguous passage" {
  partner = each("lead", "follow")
  with_server(() => {
    ann = add_coach("ann")
    (pattern, glide) = (add_phrase(ann, push_and_close), add_phrase(ann, "Bh>Bh:4"))
    program = add_program(ann, [pattern, glide, pattern])
    for step in [1, 3, 4] { _ = program.comment(ann, partner, step) }

    refused = program.splice(0, 3, [glide, pattern])
    expect refused.status() == 409 and refused.text_at("code") == "ambiguous_passage"
    expect_ids(program.splice(0, 3, [glide, pattern], [none, 2]), "3 4 5")
    expect feedback_on(program) == ["set_aside", "attached 1.00", "attached 5.00"]
  })
}

test "a repeat that's put in front of a named section is new" {
  partner = each("lead", "follow")
  with_server(() => {
    ann = add_coach("ann")
    pattern = add_phrase(ann, push_and_close)
    program = add_program(ann, [pattern])
    _ = program.comment(ann, partner, 1)
    expect_ids(program.splice(0, 1, [pattern, pattern], [none, 0]), "3 4 1 2")
    expect feedback_on(program) == ["attached 5.00"]
  })
}

test "a named section's step that its copy lacks is removed, though another phrase has it" {
  partner = each("lead", "follow")
  with_server(() => {
    ann = add_coach("ann")
    pattern = add_phrase(ann, push_and_close)
    variation = copy_phrase(ann, pattern)
    expect edit_phrase(ann, variation, "#0=Bh>Lh:2 Lh>Bh:2").status() == 200

    program = add_program(ann, [pattern])
    for step in [1, 2] { _ = program.comment(ann, partner, step) }
    expect_ids(program.splice(0, 1, [variation, pattern], [0, none]), "1 3 4 5")
    expect feedback_on(program) == ["attached 1.00", "set_aside"]
  })
}

test "without `from`, an edited copy's steps can be split between two uses of it" {
  (from, ids): (List<Int?>, Str) = if each(true, false) {
    ([0, 1], "1 5 3 4")
  } else {
    ([], "1 4 3 5")
  }

  with_server(() => {
    ann = add_coach("ann")
    pattern = add_phrase(ann, "Lh>Lh:2:push Lh>Lh:2:close")
    variation = copy_phrase(ann, pattern)
    _ = edit_phrase(ann, variation, "#0=Lh>Lh:2:push Lh>Lh:2:lift")
    program = add_program(ann, [pattern, variation])
    expect_ids(program.draft(), "1 2 3 4")
    expect_ids(program.splice(0, 2, [variation, variation], from), ids)
  })
}

test "without `from`, copies that are put in front of a phrase can take its steps" {
  with_server(() => {
    ann = add_coach("ann")
    pattern = add_phrase(ann, "Lh>Lh:2:push Lh>Lh:2:close")
    (copied, program) = (copy_phrase(ann, pattern), add_program(ann, [pattern, pattern]))
    expect_ids(program.splice(0, 2, [copied, copied, pattern]), "1 2 3 4 5 6")
  })
}

test "a section that's outside the passage, or is named twice, is refused" {
  with_server(() => {
    ann = add_coach("ann")
    pattern = add_phrase(ann, push_and_close)
    program = add_program(ann, [pattern, add_phrase(ann, "Bh>Bh:4"), pattern])
    before = program.draft()
    splices: List<(Int, List<Int?>)> = [
      (2, [0]),
      (2, [3]),
      (2, [2, 2]),
      (2, [2, none, 1, 2]),
      (2, [-1]),
      (2, [Int.max_value()]),
      (1, [2]),
      (0, [1]),
    ]

    for (remove, from) in splices {
      body = program.splice_json(1, remove, from.map(_ => pattern), from)
      for route in ["splices", "splices/preview"] {
        refused = ann.post("{program.path}/{route}", body)
        expect refused.status() == 400 and refused.text_at("code") == "bad_from"
      }
    }

    expect program.draft().body == before.body
  })
}
