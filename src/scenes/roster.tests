import json
import keys
import server/scenarios { Reply }
import ../pair { Pair, Partner, each_partner }
import ./clients {
  Program, Skater, add_coach, add_duet, add_program, add_skater, column, fake_keys, new_program,
  with_server,
}
import ./couples { Couple, add_couple }

with scenarios
with Keys, keys.KeyChecks = fake_keys()

test "a skater sees the versions of a program for as long as they skate it, and never its draft" {
  with_server(() => {
    program = new_program("L>R:1")
    (tess, scott) = (add_skater(program.coach, "tess"), add_skater(program.coach, "scott"))
    _ = program.approve()
    shown = program.set_skaters(scott.id, tess.id)
    expect shown.int_at("latest_version") == 1
    expect shown.int_at("lead_id") == scott.id and shown.int_at("follow_id") == tess.id
    for skater in [tess.client, scott.client] {
      expect skater.get("/programs").int_at("items.size") == 1
      expect skater.get("{program.path}/versions/1").status() == 200
      expect skater.get("{program.path}/draft").status() == 403
      expect skater.post("{program.path}/splices", program.splice_json(0, 1, [])).status() == 403
    }

    _ = program.set_skaters(scott.id, add_skater(program.coach, "meryl").id)
    expect tess.client.get("/programs").int_at("items.size") == 0
    expect tess.client.get(program.path).status() == 404
    expect tess.client.get("{program.path}/versions/1").status() == 404
  })
}

test "a program's skaters are two of its coach's own" {
  with_server(() => {
    ann = add_coach("ann")
    (tess, stranger) = (add_skater(ann, "tess"), add_skater(add_coach("bo"), "gabi"))
    program = add_program(ann, [])
    expect program.set_skaters(tess.id, tess.id).text_at("code") == "same_skater"
    expect program.set_skaters(tess.id, stranger.id).status() == 404
    expect program.set_skaters(stranger.id, tess.id).status() == 404
    expect ann.get(program.path).json_at("lead_id") == "null"
  })
}

test "one skater in both parts is refused before a program that doesn't exist" {
  with_server(() => {
    ann = add_coach("ann")
    (tess, missing) = (add_skater(ann, "tess"), Program { coach: ann, path: "/programs/999" })
    refused = missing.set_skaters(tess.id, tess.id)
    expect refused.status() == 400 and refused.text_at("code") == "same_skater"
    for body in ["\{\"lead_id\":{tess.id}}", "\{}"] {
      expect ann.put("{missing.path}/skaters", body).status() == 404
    }
  })
}

// The access test can't try this, since an approval only works once.
test "a skater can't approve a draft" {
  with_server(() => {
    Couple { coach, program, lead, follow } = add_couple(new_program("L>R:1"))
    for skater in [lead, follow] {
      expect skater.client.post("{program.path}/versions", `{"revision":2}`).status() == 403
    }

    expect coach.post("{program.path}/versions", `{"revision":2}`).int_at("number") == 1
  })
}

// The lead's id and the follow's.
fn parts(program: Reply) -> Text {
  "{program.json_at("lead_id")} {program.json_at("follow_id")}"
}

test "changing one part keeps the other's skater, and what they've learned" {
  with_server(() => {
    couple = add_couple(new_program("Lh>Lh:2:roll")).approved().learned()
    Couple { coach: ann, program, lead: a, follow: b } = couple
    c = add_skater(ann, "cy")
    (skaters, changes) = ("{program.path}/skaters", "{program.path}/changes")

    (before, told) = (ann.get(program.path), ann.get(changes))
    expect ann.put(skaters, "\{}").body == before.body
    refused = ann.put(skaters, "\{\"lead_id\":{b.id}}")
    expect refused.status() == 400 and refused.text_at("code") == "same_skater"
    expect ann.get(program.path).body == before.body and ann.get(changes).body == told.body

    expect parts(ann.put(skaters, "\{\"lead_id\":{c.id}}")) == "{c.id} {b.id}"
    expect column(c.client.get(changes), "lead.relearn", "reason") == "new"
    expect b.client.get(changes).json_at("follow") == `{"since":1,"relearn":[],"dropped":[]}`
    expect a.client.get(changes).status() == 404

    expect parts(ann.put(skaters, `{"follow_id":null}`)) == "{c.id} null"
    expect b.client.get(changes).status() == 404

    expect parts(program.set_skaters(c.id, b.id)) == "{c.id} {b.id}"
    expect parts(program.set_skaters(b.id, c.id)) == "{b.id} {c.id}"
  })
}

// What a request says of one part. Skaters are numbered from 0.
type Choice = left_out | cleared | skater(Int)

const choices: [Choice] = [:left_out, :cleared, :skater(0), :skater(1), :skater(2)]

fn skaters_json(skaters: [Skater], sent: Pair<Choice>) -> Text {
  fields = Partner.all.filter_map(part => match sent.of(part) {
    :left_out => none
    :cleared => some("\"{part}_id\":null")
    :skater(number) => some("\"{part}_id\":{skaters[number].id}")
  })

  "\{{fields.join(",")}}"
}

// Starts from `before`, whose skaters have learned the program, and sends one request.
fn check_recasting(program: Program, skaters: [Skater], before: Pair<Int?>, sent: Pair<Choice>) {
  (coach, path) = (program.coach, program.path)
  cast: Pair<Choice> =
    before.map(held => if held is some(number) { :skater(number) } else { :cleared })
  expect coach.put("{path}/skaters", skaters_json(skaters, cast)).status() == 200
  for part in Partner.all {
    number = before.of(part) else continue
    expect program.learn(skaters[number]).status() == 204
  }

  asked: Pair<Int?> = each_partner(part => match sent.of(part) {
    :left_out => before.of(part)
    :cleared => none
    :skater(number) => some(number)
  })

  is_refused = asked.lead is not none and asked.lead == asked.follow
  after = if is_refused { before } else { asked }
  ids = after.map(held => json.encode(held.map(number => skaters[number].id)))
  reply = coach.put("{path}/skaters", skaters_json(skaters, sent))
  if is_refused {
    expect reply.status() == 400 and reply.text_at("code") == "same_skater"
  } else {
    expect parts(reply) == "{ids.lead} {ids.follow}"
  }

  expect parts(coach.get(path)) == "{ids.lead} {ids.follow}"
  told = coach.get("{path}/changes")
  for part in Partner.all {
    has_stayed = after.of(part) is not none and after.of(part) == before.of(part)
    expect told.int_at("{part}.relearn.size") == if has_stayed { 0 } else { 1 }
  }
}

test "whatever a request says of each part, one that it leaves out stays as it was" {
  before = Pair<Int?> { lead: each(some(0), none), follow: each(some(1), none) }
  with_server(() => {
    ann = add_coach("ann")
    skaters = ["al", "bea", "cy"].map(name => add_skater(ann, name))
    program = add_program(ann, [add_duet(ann, "L>R:2", "r>l:2")])
    _ = program.approve()
    for lead in choices {
      for follow in choices {
        check_recasting(program, skaters, before, Pair { lead, follow })
      }
    }
  })
}
