import keys
import server/scenarios
import ./clients {
  add_coach, add_duet, add_phrase, add_program, column, fake_keys, named, with_server,
}

with scenarios
with Keys, keys.KeyChecks = fake_keys()

const into_waltz_and_back: Str = "Bh>B:2 B>B:2 B>Bh:2"

test "uneven phrases that cancel out show their clashes, which don't stop an approval" {
  with_server(() => {
    ann = add_coach("ann")
    (ahead, behind) = (add_duet(ann, "Bh>Bh:4", "Bh>Bh:8"), add_duet(ann, "Bh>Bh:8", "Bh>Bh:4"))
    program = add_program(ann, [ahead, add_phrase(ann, into_waltz_and_back), behind])
    draft = program.draft()
    expect column(draft, "hold_clashes", "beat") == "7.00 9.00 11.00 13.00"
    expect column(draft, "hold_clashes", "lead") == "waltz waltz hand_in_hand hand_in_hand"
    expect column(draft, "hold_clashes", "follow") == "hand_in_hand hand_in_hand waltz waltz"
    expect draft.text_at("status") == "ready" and program.approve().status() == 201
    expect program.draft().json_at("hold_clashes") == draft.json_at("hold_clashes")
  })
}

test "every reply that shows a draft has its clashes" {
  with_server(() => {
    ann = add_coach("ann")
    expect ann.post("/programs", named("empty")).json_at("hold_clashes") == "[]"
    program = add_program(ann, [add_phrase(ann, into_waltz_and_back)])
    expect program.draft().json_at("hold_clashes") == "[]"

    body = program.splice_json(0, 1, [add_duet(ann, "Bh>B:4", "Bh>B:2 B>Ba:2")])
    for reply in [
      ann.post("{program.path}/splices/preview", body),
      ann.post("{program.path}/splices", body),
      program.set_accents([(1, 4)]),
      program.draft(),
    ] {
      expect reply.json_at("hold_clashes") == `[{"beat":5.00,"lead":"waltz","follow":"apart"}]`
    }
  })
}
