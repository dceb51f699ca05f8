// The routes that replace a passage of a draft, or show what that would do.
import error
import json { Json }
import server/db { Tx }
import server/http
import server/verbs { Verbs }
import ./access { Coach }
import ./draft { BadOrigin, Draft, Use, max_sections }
import ./draft_view { DraftView }
import ./drafts { Program }
import ./library
import ./pairing { Ambiguous }

pub fn add_routes(edit router: http.Router<Text>) {
  router.change("POST /programs/:id/splices", splice)
  router.query("POST /programs/:id/splices/preview", preview)
}

pub data Inserted { phrase_id: Int, is_mirrored: Bool = false, origin: Int? = none }
pub Inserted is Json { origin as "from" }

pub type Insertion = List<Inserted> where it.size <= max_sections

// Removes `remove` sections, starting with the one at `at`, and puts `insert` in their place.
pub data Splice is Json { revision: Int, at: Size, remove: Size = 0, insert: Insertion = [] }

// A splice that has passed every check, but hasn't been saved. `program` is as it was loaded, and
// `draft` is what the splice makes of it.
pub data Prepared { program: Program, uses: List<Use>, draft: Draft }

fn load_uses(edit tx: Tx, coach: Coach, insert: [Inserted]) -> List<Use> {
  var uses = List<Use>()
  for Inserted { phrase_id, is_mirrored, origin } in insert {
    phrase = library.steps_of(edit tx, coach, phrase_id)
    uses.push(Use { phrase_id, is_mirrored, phrase, origin })
  }

  uses
}

// A splice, its preview and a search for its fits all begin here, so they're refused alike.
pub fn prepare(edit tx: Tx, coach: Coach, id: Int, asked: Splice) -> Prepared {
  program = drafts.find_to_change(edit tx, coach, id, asked.revision)
  (end, size) = (asked.at + asked.remove, program.draft.value.sections.size)
  if end > size {
    fail error.bad_request("The draft has only {size} sections.", code: "no_such_passage")
  }

  uses = load_uses(edit tx, coach, asked.insert)
  draft = program.draft.value.spliced(asked.at, end, uses) catch e {
    match e {
      BadOrigin { at } => fail error.bad_request(
        "insert[{at}] has a `from` that's repeated, or isn't one of the sections that are removed.",
        code: "bad_from",
      )
      Ambiguous {} => fail error.conflict(
        "The passage repeats a step, and it's unclear which repeats would stay. Change a shorter one.",
        code: "ambiguous_passage",
      )
    }
  }

  drafts.check_length(program.id, draft)
  Prepared { program, uses, draft }
}

fn splice(coach: Coach, edit tx: Tx, id: Int, asked: Splice) -> DraftView {
  Prepared { program, draft, .. } = prepare(edit tx, coach, id, asked)
  saved = drafts.save(edit tx, coach, program, draft)
  draft_view.of(edit tx, coach, saved)
}

fn preview(coach: Coach, edit tx: Tx, id: Int, asked: Splice) -> DraftView {
  Prepared { program, draft, .. } = prepare(edit tx, coach, id, asked)
  draft_view.of(edit tx, coach, drafts.revised(program, draft) else program)
}
