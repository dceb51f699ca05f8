// Each limit is tried at its edge, apart from those on phrases and programs, which are in
// test/largest.py. Plain statements add most of the rows.
import keys
import server/scenarios
import ./clients {
  add_coach, add_duet, add_phrase, add_program, add_skater, fake_keys, named, send, with_server,
}
import ./couples { Couple, add_couple }

with scenarios
with Keys, keys.KeyChecks = fake_keys()

test "a coach may have 1,000 skaters, whatever other coaches have" {
  with_server(() => {
    (ann, bo) = (add_coach("ann"), add_coach("bo"))
    _ = add_skater(ann, "tess")
    send("""
      insert into account (name, role, coach_id)
      select name, role, coach_id from account, generate_series(1, 998) where role = 'skater'
      """)

    expect ann.post("/skaters", named("last")).status() == 201
    expect ann.post("/skaters", named("extra")).text_at("code") == "quota"
    expect bo.post("/skaters", named("gabi")).status() == 201
  })
}

test "a program may have 1,000 versions" {
  with_server(() => {
    ann = add_coach("ann")
    turn = add_phrase(ann, "L>R:1")
    program = add_program(ann, [turn])
    _ = program.approve()
    send("""
      insert into version (program_id, number, steps)
      select program_id, later, steps from version, generate_series(2, 999) later
      """)

    send("update program set latest_version = 999")
    _ = program.splice(0, 1, [-turn])
    expect program.approve().int_at("number") == 1000
    _ = program.splice(0, 1, [turn])
    expect program.approve().text_at("code") == "quota"
  })
}

test "each author may leave 1,000 pieces of feedback in each program" {
  with_server(() => {
    ann = add_coach("ann")
    turn = add_phrase(ann, "L>R:1")
    Couple { program, follow, .. } = add_couple(add_program(ann, [turn])).approved()
    other = add_program(ann, [turn])
    _ = program.comment(ann, "lead", 1)
    send("""
      insert into feedback (program_id, author_id, partner, step_id, written_for, text)
      select program_id, author_id, partner, step_id, written_for, text
      from feedback, generate_series(1, 998)
      """)

    expect program.comment(ann, "lead", 1).status() == 201
    expect program.comment(ann, "lead", 1).text_at("code") == "quota"
    expect program.comment(follow.client, "follow", 1).status() == 201
    expect other.comment(ann, "lead", 1).status() == 201
  })
}

test "a draft may have 200 sections, and 1,000 steps for each partner" {
  is_lead = each(true, false)
  with_server(() => {
    ann = add_coach("ann")
    (one, many) = (add_phrase(ann, "L>L:1"), "L>L:1 ".repeat(25))
    expect add_program(ann, List.filled(200, one)).splice(0, 0, [one]).text_at("code") == "too_long"

    long = if is_lead { add_duet(ann, many, "L>L:1") } else { add_duet(ann, "L>L:1", many) }
    expect add_program(ann, List.filled(40, long)).splice(0, 0, [one]).text_at("code") == "too_long"
  })
}

test "a name may have 100 characters, and a program 200 accents" {
  with_server(() => {
    ann = add_coach("ann")
    program = add_program(ann, [add_phrase(ann, "L>L:1")])
    expect ann.post("/programs", named("é".repeat(100))).status() == 201
    expect ann.post("/programs", named("é".repeat(101))).status() == 400
    expect program.set_accents(List.filled(200, (1, 1))).status() == 200
    expect program.set_accents(List.filled(201, (1, 1))).status() == 400
  })
}
