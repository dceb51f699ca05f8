// The routes by which a coach adds a program, reads its draft and deletes it.
import json { Json }
import server/db { Tx }
import server/http { Created }
import server/row
import server/verbs { Verbs }
import ./access { Coach }
import ./draft { Draft }
import ./draft_view { DraftView }
import ./drafts { Program }
import ./names { Name }
import ./quota

pub fn add_routes(edit router: http.Router<Text>) {
  router.change("POST /programs", add)
  router.change("DELETE /programs/:id", remove)
  router.query("GET /programs/:id/draft", show_draft)
}

data NewProgram is Json { name: Name }

fn add(coach: Coach, edit tx: Tx, new: NewProgram) -> Created<DraftView> {
  programs = access.programs(coach)
  quota.check_room(:programs, tx.one<Int>("select count(*) from {programs}"))
  program = row.required(tx.execute_one<Program>("""
    insert into {programs} (coach_id, name, draft)
    values ({coach.id}, {new.name}, {json.AsText(Draft())}) returning *
    """))

  Created(draft_view.of(edit tx, coach, program))
}

fn remove(coach: Coach, edit tx: Tx, id: Int) {
  tx.must_change("delete from {access.programs(coach)} where id = {id}")
}

fn show_draft(coach: Coach, edit tx: Tx, id: Int) -> DraftView {
  program = drafts.find(edit tx, coach, id)
  draft_view.of(edit tx, coach, program)
}
