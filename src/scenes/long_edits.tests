// An edit of a phrase that's in many long drafts takes seconds. Here it's a slow database that
// makes it take as long.
import keys
import tasks
import server/scenarios { set_peer, wait }
import ./clients { add_coach, add_phrase, add_program, column, fake_keys, named, with_server }
import ./couples { Couple, add_couple }

with scenarios
with Keys, keys.KeyChecks = fake_keys()

test "an edit of a shared phrase is saved though a skater keeps marking a version as learned" {
  with_server(() => {
    ann = add_coach("ann")
    turn = add_phrase(ann, "L>R:1")
    programs = List.filled_by(20, _ => add_program(ann, [turn]))
    Couple { program: last, follow, .. } = add_couple(programs[19]).approved()

    set_peer("sql", :slow(100ms))
    statuses = tasks.map_index(30, at => {
      if at == 0 {
        return ann.post("/phrases/{turn}/mirror", `{"revision":1}`).status()
      }

      wait(1s * at)
      last.learn(follow).status()
    })

    expect statuses == [200] + List.filled(29, 204)
  })
}

type Other =
  | learning
  | casting
  | commenting
  | approving
  | splicing
  | editing_another_phrase
  | adding_a_phrase
  | adding_a_program
  | another_coach

test "a long edit is saved whatever else is being written, and so are those writes" {
  other = each(Other.all)
  with_server(() => {
    (ann, bo) = (add_coach("ann"), add_coach("bo"))
    (turn, glide, theirs) =
      (add_phrase(ann, "L>L:1"), add_phrase(ann, "L>L:2"), add_phrase(bo, "L>L:1"))
    programs = List.filled_by(20, _ => add_program(ann, [turn]))
    (apart, far) = (add_program(ann, [glide]), add_program(bo, [theirs]))
    Couple { program: last, lead, follow, .. } = add_couple(programs[19]).approved()

    set_peer("sql", :slow(100ms))
    _ = tasks.all(
      () => {
        expect ann.post("/phrases/{turn}/mirror", `{"revision":1}`).status() == 200
      },
      () => for round in 1..=20 {
        wait(1s)
        (reply, status) = match other {
          :learning => (last.learn(follow), 204)
          :casting => (last.set_skaters(lead.id, follow.id), 200)
          :commenting => (last.comment(follow.client, "follow", 1), 201)
          :approving => {
            _ = apart.set_accents([(round, 1)])
            (apart.approve(), 201)
          }
          :splicing => (apart.splice(0, 0, [glide]), 200)
          :editing_another_phrase =>
            (ann.post("/phrases/{glide}/mirror", "\{\"revision\":{round}}"), 200)
          :adding_a_phrase => (ann.post("/phrases/{turn}/copies", named("again")), 201)
          :adding_a_program => (ann.post("/programs", named("exhibition")), 201)
          :another_coach => (far.splice(0, 0, [theirs]), 200)
        }

        expect reply.status() == status
      },
    )

    for program in programs {
      expect column(program.draft(), "steps.lead", "move.start.foot") == "right"
    }
  })
}
