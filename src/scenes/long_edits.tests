// An edit of a phrase that's in many long drafts takes seconds. Here it's a slow database that
// makes it take as long.
import keys
import tasks
import server/scenarios { set_peer, wait }
import ./clients { add_coach, add_phrase, add_program, add_skater, fake_keys, with_server }

with scenarios
with Keys, keys.KeyChecks = fake_keys()

test "an edit of a shared phrase is saved though a skater keeps marking a version as learned" {
  with_server(() => {
    ann = add_coach("ann")
    (tess, turn) = (add_skater(ann, "tess"), add_phrase(ann, "L>R:1"))
    programs = List.filled_by(20, _ => add_program(ann, [turn]))
    last = programs[19]
    _ = (last.set_skaters(add_skater(ann, "scott").id, tess.id), last.approve())

    set_peer("sql", :slow(100ms))
    statuses = tasks.map_index(30, at => {
      if at == 0 {
        return ann.post("/phrases/{turn}/mirror", `{"revision":1}`).status()
      }

      wait(1s * at)
      tess.client.put("{last.path}/learned", `{"version":1}`).status()
    })

    expect statuses == [200] + List.filled(29, 204)
  })
}
