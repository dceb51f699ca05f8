// No route should get this far, so these send plain statements to the scene's database.
import keys
import sql
import server/db
import server/scenarios
import server/test_db
import ./clients { add_coach, add_phrase, add_skater, fake_keys, new_program, with_server }
import ./couples { add_couple }

with scenarios
with Keys, keys.KeyChecks = fake_keys()

fn is_refused(statement: sql.Statement) -> Bool {
  with db.Pool = db.new_pool(), db.Db = test_db.of_scene() {
    _ = db.transaction(tx => tx.execute(statement)) catch _ { return true }
  }

  false
}

test "the database doesn't let a skater inherit what another learned" {
  with_server(() => {
    couple = add_couple(new_program("L>R:1")).approved().learned()
    spare = add_skater(couple.coach, "charlie").id
    expect is_refused("update program set lead_id = {spare}")
    expect is_refused("update program set follow_id = {spare}")
    expect not is_refused("update program set follow_id = {spare}, follow_learned = null")
  })
}

test "the database doesn't let a skater have learned a version that isn't approved" {
  with_server(() => {
    _ = add_couple(new_program("L>R:1")).approved().learned()
    expect is_refused("update program set lead_learned = 2")
    expect is_refused("update program set follow_learned = 2")
    expect is_refused("update program set latest_version = null")
  })
}

test "the database only lets a version be deleted with its program" {
  with_server(() => {
    program = add_couple(new_program("L>R:1")).approved().learned().program
    expect is_refused("delete from version")
    expect program.coach.delete(program.path).status() == 204
    expect test_db.rows("select number from version").is_empty()
  })
}

test "the database doesn't let a program use another coach's skater or phrase" {
  with_server(() => {
    _ = add_couple(new_program("L>R:1")).approved().learned()
    bo = add_coach("bo")
    (stranger, theirs) = (add_skater(bo, "gabi").id, add_phrase(bo, "L>R:1"))
    expect is_refused("update program set lead_id = {stranger}, lead_learned = null")
    expect is_refused("update program set follow_id = {stranger}, follow_learned = null")
    expect is_refused("update phrase_use set phrase_id = {theirs}")
  })
}
