import keys
import server/scenarios { anonymous }
import ./clients { add_coach, add_skater, admin, column, fake_keys, named, with_server, with_token }

with scenarios
with Keys, keys.KeyChecks = fake_keys()

test "only the admin adds coaches" {
  with_server(() => {
    expect add_coach("ann").post("/coaches", named("bo")).status() == 403
    expect anonymous().post("/coaches", named("bo")).status() == 401
    expect admin().post("/coaches", named("")).status() == 400
  })
}

test "a coach has their own skaters" {
  with_server(() => {
    (ann, bo) = (add_coach("ann"), add_coach("bo"))
    tess = add_skater(ann, "tess")
    expect ann.get("/skaters").text_at("items.0.name") == "tess"
    expect bo.get("/skaters").int_at("items.size") == 0
    expect bo.post("/skaters/{tess.id}/token", "").status() == 404
    expect tess.client.post("/skaters", named("scott")).status() == 403
    expect admin().post("/coaches/{tess.id}/token", "").status() == 404
  })
}

test "a new token ends the last one" {
  with_server(() => {
    ann = add_coach("ann")
    tess = add_skater(ann, "tess")
    expect ann.post("/skaters/{tess.id}/token", "").status() == 201
    expect tess.client.get("/skaters").status() == 401

    id = admin().get("/coaches").int_at("items.0.id")
    renewed = with_token("ann", admin().post("/coaches/{id}/token", "").text_at("token"))
    expect ann.get("/skaters").status() == 401 and renewed.get("/skaters").status() == 200
  })
}

// The access test leaves out the admin's routes.
test "only the admin lists the coaches or replaces their tokens, and the admin isn't a coach" {
  with_server(() => {
    ann = add_coach("ann")
    (tess, bo) = (add_skater(ann, "tess"), add_coach("bo"))
    listed = admin().get("/coaches")
    expect column(listed, "items", "name") == "ann bo"
    for client in [ann, tess.client, bo] {
      expect client.get("/coaches").status() == 403
      expect client.post("/coaches", named("cy")).status() == 403
      expect client.post("/coaches/{listed.int_at("items.0.id")}/token", "").status() == 403
    }

    expect ann.get("/skaters").status() == 200
    expect admin().post("/programs", named("free dance")).status() == 403
    expect with_token("guesser", "not a token that was issued").get("/programs").status() == 401
  })
}
