// Edits of a phrase that leave out one partner's steps, or both.
import keys
import server/scenarios
import ./clients {
  add_coach, add_phrase, add_program, column, fake_keys, new_program, steps_json, with_server,
}

with scenarios
with Keys, keys.KeyChecks = fake_keys()

test "renaming a phrase, or editing one partner's steps, keeps the other steps and their feedback" {
  with_server(() => {
    ann = add_coach("ann")
    roll = add_phrase(ann, "Lh>Lh:2:roll")
    (path, program) = ("/phrases/{roll}", add_program(ann, [roll]))
    _ = (program.comment(ann, "lead", 1), program.set_accents([(1, 1)]), program.approve())
    (written, approved) = (ann.get(path), program.draft())

    renamed = ann.put(path, `{"revision":1,"name":"Opening"}`)
    expect renamed.status() == 200
    expect renamed.text_at("name") == "Opening" and renamed.int_at("revision") == 2
    for part in ["lead", "follow"] { expect renamed.json_at(part) == written.json_at(part) }
    expect approved.text_at("status") == "approved" and program.draft().body == approved.body

    lunge = steps_json("Lh>Lh:2:lunge")
    expect ann.put(path, "\{\"revision\":2,\"follow\":{lunge}}").status() == 200
    expect column(ann.get("{program.path}/feedback"), "items", "state") == "attached"
    draft = program.draft()
    expect column(draft, "accents", "state") == "on_its_step"
    expect draft.json_at("since_approval.lead") == `{"relearn":[],"dropped":[]}`
    expect column(draft, "since_approval.follow.relearn", "step.move.name") == "lunge"
    expect column(draft, "since_approval.follow.relearn", "reason") == "new"
    expect column(draft, "since_approval.follow.dropped", "move.name") == "roll"
  })
}

test "an edit can't send a partner an empty list or a null, and a new phrase needs both" {
  (part, other) = each(("lead", "follow"), ("follow", "lead"))
  with_server(() => {
    ann = add_coach("ann")
    path = "/phrases/{add_phrase(ann, "L>L:2")}"
    written = ann.get(path)
    for steps in ["[]", "null"] {
      refused =
        ann.put(path, "\{\"revision\":1,\"{part}\":{steps},\"{other}\":{steps_json("L>L:1")}}")
      expect refused.status() == 400
      expect ann.put(path, "\{\"revision\":1,\"{part}\":{steps}}").status() == 400
    }

    expect ann.get(path).body == written.body
    expect ann.post("/phrases", "\{\"name\":\"a\",\"{part}\":{steps_json("L>L:1")}}").status()
      == 400
  })
}

test "a null name or kind counts as left out, and null steps are refused after a stale revision" {
  with_server(() => {
    program = new_program("Lh>Lh:2")
    (ann, draft) = (program.coach, program.draft())
    path = "/phrases/{draft.int_at("sections.0.phrase_id")}"
    written = ann.get(path)

    edited = ann.put(path, `{"revision":1,"name":null,"is_link":null}`)
    expect edited.body == written.body.replace(`"revision":1,`, `"revision":2,`)
    expect draft.int_at("revision") == 2 and program.draft().body == draft.body

    stale = ann.put(path, `{"revision":1,"lead":null}`)
    expect stale.status() == 409 and stale.text_at("code") == "stale_revision"
    refused = ann.put(path, `{"revision":2,"lead":null}`)
    expect refused.status() == 400 and refused.text_at("field") == "lead"
  })
}
