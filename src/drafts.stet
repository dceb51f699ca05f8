// Loads and saves programs. Every change to a draft goes through `save`.
import error
import json { Json }
import sql { Row }
import server/db { Tx }
import server/row_ids { Id }
import ./access { Coach, Programs }
import ./approved
import ./draft { Draft, max_sections, max_steps }
import ./phrase { Phrase }
import ./revision

// A draft is ready if it could be approved, and approved if it hasn't changed since it was.
pub type Status = unfinished | ready | approved
pub Status is Json
pub Status is Row

pub data Program is Row {
  id: Int,
  revision: Int,
  name: Text,
  status: Status,
  latest_version: Int?,
  draft: json.AsText<Draft>,
}

pub spec fn Program.has_revision_of(self, other: Program) -> Bool {
  @id == other.id and @revision == other.revision
}

pub data Summary is Json, Row { id: Id<Programs>, revision: Int, name: Text, status: Status }

pub fn find(edit tx: Tx, coach: Coach, id: Int) -> Program {
  error.found(tx.find<Program>(access.programs(coach), id))
}

pub fn find_to_change(edit tx: Tx, coach: Coach, id: Int, seen: Int) -> Program {
  program = find(edit tx, coach, id)
  revision.check_current(seen, program.revision)
  program
}

pub fn check_length(program_id: Int, draft: Draft) {
  claim fails == draft.is_too_long()

  if draft.is_too_long() {
    fail error.conflict(
      "Program {program_id} would have over {max_sections} sections, or {max_steps} steps for a partner.",
      code: "too_long",
    )
  }
}

spec fn can_be_approved(draft: Draft) -> Bool {
  approved.can_be_skated(draft.tracks.lead.steps, draft.tracks.follow.steps)
    and approved.ends_with_music(draft.tracks, draft.music_beats)
}

// The status of a draft that hasn't been approved.
fn status_of(draft: Draft) -> Status {
  claim result == if can_be_approved(draft) { :ready } else { :unfinished }

  if approved.fault(draft.tracks) is not none { return :unfinished }
  if approved.meets_music(draft.tracks, draft.music_beats) { :ready } else { :unfinished }
}

// Returns the program as `save` would leave it, but still at its saved revision. Returns none if
// the draft hasn't changed, so that it stays approved.
pub fn revised(program: Program, take draft: Draft) -> Program? {
  spec is_same = (old draft) == program.draft.value
  claim fails == (not is_same and (old draft).is_too_long())
  claim if succeeds { (result is none) == is_same }

  // Any change ends an approval.
  claim if succeeds and result is some(changed) {
    changed.draft.value == old draft
      and changed.has_revision_of(program)
      and changed.latest_version == program.latest_version
      and changed.status == if can_be_approved(old draft) { :ready } else { :unfinished }
  }

  if draft == program.draft.value { return none }
  check_length(program.id, draft)
  Program { ..program, status: status_of(draft), draft: json.AsText(draft) }
}

data PhraseUse is Row { program_id: Int, phrase_id: Int }

pub fn save(edit tx: Tx, coach: Coach, before: Program, take draft: Draft) -> Program {
  // No route can make feedback or an accent land on another step.
  proved require draft.keeps_ids_of(before.draft.value)

  // Any change makes the last revision stale, and nothing else does.
  claim if succeeds {
    result.draft.value == old draft
      and result.revision == before.revision + if (old draft) == before.draft.value { 0 } else { 1 }
  }

  changed = revised(before, draft) else return before
  after = Program { ..changed, revision: before.revision + 1 }
  tx.save(access.programs(coach), before, after)

  used = Set.of(after.draft.value.sections.map(section => section.phrase_id))
  uses = access.phrase_uses(coach)
  tx.execute("delete from {uses} where program_id = {before.id}")
  _ = tx.insert_all(uses, used.map(phrase_id => PhraseUse { program_id: before.id, phrase_id }))
  after
}

pub fn using(coach: Coach, phrase_id: Int) -> sql.Rows<Programs> {
  uses = access.phrase_uses(coach)
  access.programs(coach)
    .where(
      "id in (select used.program_id from {uses.read_only()} used where used.phrase_id = {phrase_id})"
    )
    .read_only()
}

// Gives a phrase's new steps to every draft that uses it. If one can't take them, none does.
pub fn update_phrase(edit tx: Tx, coach: Coach, phrase_id: Int, edited: Phrase) {
  // They're loaded one at a time, since each may be large.
  for id in tx.all<Int>("select id from {using(coach, phrase_id)} order by id") {
    program = find(edit tx, coach, id)
    _ = save(edit tx, coach, program, program.draft.value.with_phrase(phrase_id, edited))
  }
}
