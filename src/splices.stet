// The routes that replace a passage of a draft, or show what that would do.
import error
import json { Json }
import server/db { Tx }
import server/http
import server/verbs { Verbs }
import ./access { Coach }
import ./draft { BadOrigin, Draft, Use, max_sections }
import ./draft_view { DraftView }
import ./drafts
import ./library
import ./pairing { Ambiguous }

pub fn add_routes(edit router: http.Router<Text>) {
  router.change("POST /programs/:id/splices", splice)
  router.query("POST /programs/:id/splices/preview", preview_splice)
}

pub data Inserted { phrase_id: Int, is_mirrored: Bool = false, origin: Int? = none }
pub Inserted is Json { origin as "from" }

pub type Insertion = List<Inserted> where it.size <= max_sections

// Removes `remove` sections, starting with the one at `at`, and puts `insert` in their place.
pub data Splice is Json { revision: Int, at: Size, remove: Size = 0, insert: Insertion = [] }

pub fn uses_in(edit tx: Tx, coach: Coach, draft: Draft, wanted: Splice) -> List<Use> {
  if wanted.at + wanted.remove > draft.sections.size {
    fail error.bad_request(
      "The draft has only {draft.sections.size} sections.",
      code: "no_such_passage",
    )
  }

  var uses = List<Use>()
  for Inserted { phrase_id, is_mirrored, origin } in wanted.insert {
    phrase = library.steps_of(edit tx, coach, phrase_id)
    uses.push(Use { phrase_id, is_mirrored, phrase, origin })
  }

  uses
}

pub fn spliced(draft: Draft, wanted: Splice, uses: [Use]) -> Draft {
  draft.spliced(wanted.at, wanted.at + wanted.remove, uses) catch e {
    match e {
      BadOrigin { at } => fail error.bad_request(
        "insert[{at}] has a `from` that's repeated, or isn't one of the sections that are removed.",
        code: "bad_from",
      )
      Ambiguous {} => fail error.conflict(
        "The passage repeats a step, and it's unclear which repeats would stay. Change a shorter one.",
        code: "ambiguous_passage",
      )
    }
  }
}

fn splice(coach: Coach, edit tx: Tx, id: Int, wanted: Splice) -> DraftView {
  program = drafts.find_to_change(edit tx, coach, id, wanted.revision)
  uses = uses_in(edit tx, coach, program.draft.value, wanted)
  draft = spliced(program.draft.value, wanted, uses)
  saved = drafts.save(edit tx, coach, program, draft)
  draft_view.of(edit tx, coach, saved)
}

fn preview_splice(coach: Coach, edit tx: Tx, id: Int, wanted: Splice) -> DraftView {
  program = drafts.find_to_change(edit tx, coach, id, wanted.revision)
  uses = uses_in(edit tx, coach, program.draft.value, wanted)
  draft = spliced(program.draft.value, wanted, uses)
  draft_view.of(edit tx, coach, drafts.revised(program, draft) else program)
}
