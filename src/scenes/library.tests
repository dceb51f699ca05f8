import keys
import tasks
import server/scenarios
import ./clients {
  add_coach, add_duet, add_link, add_phrase, add_program, column, fake_keys, named, phrase_json,
  with_server,
}

with scenarios
with Keys, keys.KeyChecks = fake_keys()

test "a phrase is kept until its coach deletes it" {
  with_server(() => {
    (ann, bo) = (add_coach("ann"), add_coach("bo"))
    added = ann.post("/phrases", phrase_json(`"name":"chasse"`, "L>R:0.5 R>L:1.5", "r>l:2"))
    expect added.status() == 201 and added.int_at("lead.size") == 2
    expect added.json_at("lead.0.move.beats") == "0.50"
    expect added.text_at("follow.0.move.start.direction") == "backward"

    path = "/phrases/{added.int_at("id")}"
    expect ann.get(path).body == added.body
    expect ann.get("/phrases").text_at("items.0.name") == "chasse"
    expect bo.get(path).status() == 404 and bo.delete(path).status() == 404
    expect ann.delete(path).status() == 204 and ann.get(path).status() == 404
  })
}

test "a phrase needs connected steps for both partners, each with a length" {
  with_server(() => {
    ann = add_coach("ann")
    broken = ann.post("/phrases", phrase_json(`"name":"a"`, "L>R:1", "L>R:1 L>R:1"))
    expect broken.status() == 400
    expect broken.text_at("error") == "follow[1] doesn't begin as the previous step ends."
    expect ann.post("/phrases", phrase_json(`"name":"a"`, "L>R:1 R>L:1 Lk>R:1", "L>R:1"))
        .text_at("error")
      == "lead[2] doesn't begin as the previous step ends."

    good = phrase_json(`"name":"a"`, "L>R:1", "L>R:1")
    for beats in ["0", "-1", "0.001", "64.01"] {
      expect ann.post("/phrases", good.replace("1.00", beats)).status() == 400
    }

    for lead in ["", "L>L:1 ".repeat(33), "1=L>R:1"] {
      expect ann.post("/phrases", phrase_json(`"name":"a"`, lead, "L>R:1")).status() == 400
    }

    expect ann.get("/phrases").int_at("items.size") == 0
  })
}

test "an empty name is refused first, and then each partner's long names before their breaks" {
  with_server(() => {
    (ann, broken, long) = (add_coach("ann"), "Lh>Rh:2 Lh>Lh:2", "Lh>Lh:2:{"x".repeat(101)}")
    body = phrase_json(`"name":"a"`, broken, long)
    refused = [
      ann.post("/phrases", body),
      ann.post("/phrases", body.replace("x".repeat(101), "")),
      ann.post("/phrases", phrase_json(`"name":"a"`, "{broken} {long}", "Lh>Lh:2")),
    ]

    expect refused.all(reply => reply.status() == 400)
    expect refused[0].text_at("code") == "phrase_not_connected"
    expect refused[1].text_at("field") == "follow[0].move.name"
    expect refused[2].text_at("field") == "lead[2].move.name"
  })
}

test "a retry doesn't add a phrase twice, even if a reply is lost" {
  set_time_limit(120s)
  with_server(() => {
    ann = add_coach("ann").with_header("idempotency-key", "k")
    body = phrase_json(`"name":"a"`, "L>R:1", "L>R:1")
    _ = simulate(only: [:lost_reply], () => ann.post("/phrases", body))
    expect ann.post("/phrases", body).status() == 201
    expect ann.get("/phrases").int_at("items.size") == 1
  })
}

test "mirroring a phrase twice gives back the original" {
  with_server(() => {
    ann = add_coach("ann")
    path = "/phrases/{add_phrase(ann, "L>R:2 R>r:1")}"
    original = ann.get(path)
    expect ann.post("{path}/mirror", `{"revision":1}`).text_at("lead.0.move.start.foot") == "right"

    // A retry doesn't mirror it back.
    expect ann.post("{path}/mirror", `{"revision":1}`).text_at("code") == "stale_revision"

    again = ann.post("{path}/mirror", `{"revision":2}`)
    for partner in ["lead", "follow"] { expect again.json_at(partner) == original.json_at(partner) }
  })
}

test "a copy has the same steps, and is edited separately" {
  with_server(() => {
    ann = add_coach("ann")
    path = "/phrases/{add_phrase(ann, "L>R:2")}"
    original = ann.get(path)
    copied = ann.post("{path}/copies", `{"name":"other way","is_mirrored":true}`)
    expect copied.int_at("lead.0.id") == original.int_at("lead.0.id")
    expect copied.text_at("follow.0.move.end.foot") == "left"

    body = phrase_json(`"revision":1`, "L>L:1", "L>L:1")
    expect ann.put("/phrases/{copied.int_at("id")}", body).text_at("name") == "other way"
    expect ann.get(path).body == original.body
  })
}

test "an edit keeps the steps that it names, and can name only that partner's, once" {
  with_server(() => {
    ann = add_coach("ann")
    path = "/phrases/{add_phrase(ann, "L>L:2")}"
    (lead, follow) = (ann.get(path).int_at("lead.0.id"), ann.get(path).int_at("follow.0.id"))
    for steps in ["{follow}=L>L:1", "{lead}=L>L:1 {lead}=L>L:1"] {
      expect ann.put(path, phrase_json(`"revision":1`, steps, "L>L:1")).text_at("code")
        == "unknown_step"
    }

    edited =
      ann.put(path, phrase_json(`"revision":1,"is_link":true`, "R>L:1 {lead}=L>R:3", "L>L:2"))
    expect edited.int_at("lead.1.id") == lead and edited.json_at("is_link") == "true"
    expect edited.int_at("lead.0.id") > follow and edited.int_at("follow.0.id") > follow
  })
}

test "of two edits at once, one is told to read the phrase again" {
  with_server(() => {
    ann = add_coach("ann")
    path = "/phrases/{add_phrase(ann, "L>R:2")}"
    statuses = tasks.map_index(2, _ => ann.post("{path}/mirror", `{"revision":1}`).status())
    expect statuses.sorted() == [200, 409]
  })
}

test "a plain copy has each partner's own steps, and is a linking move if its original is" {
  with_server(() => {
    ann = add_coach("ann")
    for id in [add_duet(ann, "L>R:1 R>Lk:1", "r>l:2"), add_link(ann, "L>R:1")] {
      (original, copied) =
        (ann.get("/phrases/{id}"), ann.post("/phrases/{id}/copies", named("again")))
      for field in ["lead", "follow", "is_link"] {
        expect copied.json_at(field) == original.json_at(field)
      }
    }
  })
}

test "an edit changes the name and the kind of a phrase only if it sends them" {
  with_server(() => {
    ann = add_coach("ann")
    path = "/phrases/{add_link(ann, "L>R:1")}"
    renamed = ann.put(path, phrase_json(`"revision":1,"name":"chasse"`, "L>R:1", "L>R:1"))
    expect renamed.text_at("name") == "chasse" and renamed.json_at("is_link") == "true"
    demoted = ann.put(path, phrase_json(`"revision":2,"is_link":false`, "L>R:1", "L>R:1"))
    expect demoted.text_at("name") == "chasse" and demoted.json_at("is_link") == "false"
  })
}

test "an edit that's stale, is broken or gives the follow a step of the lead's changes nothing" {
  with_server(() => {
    ann = add_coach("ann")
    path = "/phrases/{add_duet(ann, "L>L:1", "r>r:1")}"
    before = ann.post("{path}/mirror", `{"revision":1}`)
    for (fields, follow, code) in [
      (`"revision":1`, "r>r:2", "stale_revision"),
      (`"revision":3`, "r>r:2", "stale_revision"),
      (`"revision":2`, "r>r:1 l>l:1", "phrase_not_connected"),
      (`"revision":2`, "{before.int_at("lead.0.id")}=r>r:2", "unknown_step"),
    ] {
      expect ann.put(path, phrase_json(fields, "L>L:2", follow)).text_at("code") == code
    }

    expect ann.get(path).body == before.body
  })
}

test "a phrase is used by the programs that have it now, and no others" {
  with_server(() => {
    ann = add_coach("ann")
    (turn, glide) = (add_phrase(ann, "L>R:1"), add_phrase(ann, "R>R:4"))
    programs = [
      add_program(ann, [turn, glide]),
      add_program(ann, [turn]),
      add_program(ann, [glide]),
    ]
    _ = programs[0].splice(0, 1, [])
    ids = programs.map(program => program.draft().text_at("id"))
    expect column(ann.get("/phrases/{turn}"), "used_by", "id") == ids[1]
    expect column(ann.get("/phrases/{glide}"), "used_by", "id") == "{ids[0]} {ids[2]}"
  })
}
