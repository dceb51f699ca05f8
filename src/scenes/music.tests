import keys
import server/scenarios
import ./clients {
  Program, add_coach, add_duet, add_phrase, add_program, fake_keys, named, new_program, send,
  with_server,
}
import ./couples { add_couple }

with scenarios
with Keys, keys.KeyChecks = fake_keys()

// It takes 24 beats.
fn three_glides() -> Program {
  ann = add_coach("ann")
  glide = add_phrase(ann, "Lh>Lh:8")
  program = add_program(ann, [glide, glide, glide])
  expect program.set_accents([(17, 3)]).status() == 200
  program
}

test "a draft that has music is only ready at that length" {
  with_server(() => {
    program = three_glides()
    expect program.approve().status() == 201
    revision = program.draft().int_at("revision")

    exact = program.set_music("24")
    expect exact.text_at("status") == "ready" and exact.int_at("revision") == revision + 1
    expect exact.text_at("music_beats") == "24.00" and exact.body == program.draft().body

    expect program.approve().status() == 201
    same = program.set_music("24")
    expect same.text_at("status") == "approved" and same.int_at("revision") == revision + 1

    expect program.set_music("25").text_at("status") == "unfinished"
    refused = program.approve()
    expect refused.status() == 409 and refused.text_at("code") == "wrong_length"

    cleared = program.set_music("null")
    expect cleared.text_at("status") == "ready" and not cleared.contains("music_beats")
  })
}

test "a length that's out of range, left out, stale or a skater's changes nothing" {
  with_server(() => {
    program = three_glides()
    (ann, path) = (program.coach, "{program.path}/music")
    skater = add_couple(program).follow.client
    for beats in ["0.01", "64000"] { expect program.set_music(beats).status() == 200 }

    before = program.draft()
    for beats in ["0", "24.001", "-1", "64000.01"] {
      expect program.set_music(beats).status() == 400
    }

    expect ann.put(path, `{"revision":5}`).status() == 400
    expect ann.put(path, `{"revision":4,"beats":24}`).text_at("code") == "stale_revision"
    expect skater.put(path, `{"revision":5,"beats":24}`).status() == 403
    expect before.int_at("revision") == 5 and program.draft().body == before.body
  })
}

test "a length that's left out is refused before a stale revision" {
  with_server(() => {
    program = new_program("Lh>Lh:2")
    refused = program.coach.put("{program.path}/music", `{"revision":1}`)
    expect refused.status() == 400 and refused.text_at("field") == "beats"
  })
}

test "a splice that misses the length is saved, and the music stays" {
  with_server(() => {
    program = three_glides()
    _ = program.set_music("24")
    for reply in [
      program.coach.post("{program.path}/splices/preview", program.splice_json(0, 1, [])),
      program.splice(0, 1, []),
      program.set_accents([]),
    ] {
      expect reply.text_at("status") == "unfinished" and reply.text_at("music_beats") == "24.00"
    }
  })
}

test "any other refusal of an approval comes before the wrong length" {
  with_server(() => {
    program = three_glides()
    _ = (program.approve(), program.set_music("25"))
    send(
      "insert into version (program_id, number, steps) select program_id, 1000, steps from version"
    )
    send("update program set latest_version = 1000")
    expect program.approve().text_at("code") == "quota"

    // A fault in the steps comes before the limit too.
    for (follow, code) in [("Lh>Lh:2", "uneven_beats"), ("Rh>Lh:1", "not_connected")] {
      _ = program.splice(2, 1, [add_duet(program.coach, "Lh>Lh:1", follow)])
      expect program.approve().text_at("code") == code
    }

    empty = add_program(program.coach, [])
    expect empty.set_music("24").text_at("status") == "unfinished"
    expect empty.approve().text_at("code") == "no_steps"
  })
}

test "a fault in the steps is blamed before the length, whichever partner meets the music" {
  with_server(() => {
    ann = add_coach("ann")
    uneven = add_program(ann, [add_duet(ann, "L>R:1", "l>l:2")])
    for beats in ["1", "2", "3"] {
      expect uneven.set_music(beats).text_at("status") == "unfinished"
      expect uneven.approve().text_at("code") == "uneven_beats"
    }

    broken = add_program(ann, [add_duet(ann, "L>R:1", "l>l:1"), add_duet(ann, "R>R:1", "L>L:1")])
    expect broken.set_music("3").status() == 200
    expect broken.approve().text_at("code") == "not_connected"
  })
}

test "a new program has no music, and nor has one that was saved before there was any" {
  with_server(() => {
    program = three_glides()
    expect not program.coach.post("/programs", named("new")).contains("music_beats")
    send("update program set draft = draft - 'music_beats'")
    expect not program.draft().contains("music_beats") and program.approve().status() == 201
  })
}
