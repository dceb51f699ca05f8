// The routes by which a coach builds a program.
import error
import format
import json { Json }
import server/db { Tx }
import server/http { Created }
import server/row
import server/verbs { Verbs }
import ./access { Coach }
import ./accents { Accent, Accents, Beat }
import ./draft { BadOrigin, Draft, Use, max_sections }
import ./draft_view { DraftView }
import ./drafts { Program }
import ./fits { Fit, SearchTooLarge }
import ./library
import ./moves { Beats }
import ./names { Name }
import ./pair { Pair }
import ./pairing { Ambiguous }
import ./quota
import ./timing { MusicBeats }

pub fn add_routes(edit router: http.Router<Text>) {
  router.change("POST /programs", add)
  router.change("DELETE /programs/:id", remove)
  router.query("GET /programs/:id/draft", show_draft)
  router.change("POST /programs/:id/splices", splice)
  router.query("POST /programs/:id/splices/preview", preview_splice)
  router.change("PUT /programs/:id/accents", set_accents)
  router.change("PUT /programs/:id/music", set_music)

  // The search runs beside the other requests, so it can have longer.
  router.with(http.Options { cpu: 20s }, group => {
    group.read("POST /programs/:id/splices/fits", list_fits)
  })
}

data NewProgram is Json { name: Name }

fn add(coach: Coach, edit tx: Tx, new: NewProgram) -> Created<DraftView> {
  programs = access.programs(coach)
  quota.check_room(:programs, tx.one<Int>("select count(*) from {programs}"))
  program = row.required(tx.execute_one<Program>("""
    insert into {programs} (coach_id, name, draft)
    values ({coach.id}, {new.name}, {json.AsText(Draft())}) returning *
    """))

  Created(draft_view.of(edit tx, coach, program))
}

fn remove(coach: Coach, edit tx: Tx, id: Int) {
  tx.must_change("delete from {access.programs(coach)} where id = {id}")
}

fn show_draft(coach: Coach, edit tx: Tx, id: Int) -> DraftView {
  program = drafts.find(edit tx, coach, id)
  draft_view.of(edit tx, coach, program)
}

// ## Splicing

data Inserted { phrase_id: Int, is_mirrored: Bool = false, origin: Int? = none }
Inserted is Json { origin as "from" }

type Insertion = List<Inserted> where it.size <= max_sections

// Removes `remove` sections, starting with the one at `at`, and puts `insert` in their place.
data Splice is Json { revision: Int, at: Size, remove: Size = 0, insert: Insertion = [] }

fn uses_in(edit tx: Tx, coach: Coach, draft: Draft, wanted: Splice) -> List<Use> {
  if wanted.at + wanted.remove > draft.sections.size {
    fail error.bad_request(
      "The draft has only {draft.sections.size} sections.",
      code: "no_such_passage",
    )
  }

  var uses = List<Use>()
  for Inserted { phrase_id, is_mirrored, origin } in wanted.insert {
    phrase = library.steps_of(edit tx, coach, phrase_id)
    uses.push(Use { phrase_id, is_mirrored, phrase, origin })
  }

  uses
}

fn spliced(draft: Draft, wanted: Splice, uses: [Use]) -> Draft {
  draft.spliced(wanted.at, wanted.at + wanted.remove, uses) catch e {
    match e {
      BadOrigin { at } => fail error.bad_request(
        "insert[{at}] has a `from` that's repeated, or isn't one of the sections that are removed.",
        code: "bad_from",
      )
      Ambiguous {} => fail error.conflict(
        "The passage repeats a step, and it's unclear which repeats would stay. Change a shorter one.",
        code: "ambiguous_passage",
      )
    }
  }
}

fn splice(coach: Coach, edit tx: Tx, id: Int, wanted: Splice) -> DraftView {
  program = drafts.find_to_change(edit tx, coach, id, wanted.revision)
  uses = uses_in(edit tx, coach, program.draft.value, wanted)
  draft = spliced(program.draft.value, wanted, uses)
  saved = drafts.save(edit tx, coach, program, draft)
  draft_view.of(edit tx, coach, saved)
}

fn preview_splice(coach: Coach, edit tx: Tx, id: Int, wanted: Splice) -> DraftView {
  program = drafts.find_to_change(edit tx, coach, id, wanted.revision)
  uses = uses_in(edit tx, coach, program.draft.value, wanted)
  draft = spliced(program.draft.value, wanted, uses)
  draft_view.of(edit tx, coach, drafts.revised(program, draft) else program)
}

// ## Links that fit

data TimedSplice is Json {
  splice: format.Flat<Splice>,
  start_on: Beat? = none,
  resume_on: Beat? = none,
}

data FitView is Json { splice: Splice, lost_accents: Int }
data FitsView is Json { beats_to_fill: Pair<Beats>, fits: List<FitView> }

fn fit_view(fit: Fit, asked: Splice) -> FitView {
  insert = fit.uses.map(use => Inserted {
    phrase_id: use.phrase_id,
    is_mirrored: use.is_mirrored,
    origin: use.origin,
  })

  FitView { splice: Splice { ..asked, insert }, lost_accents: fit.lost_accents }
}

fn list_fits(coach: Coach, request: http.Request, id: Int, sent: TimedSplice) -> FitsView {
  (asked, start_on, resume_on) = (sent.splice.value, sent.start_on, sent.resume_on)

  // The database's connection is given back before the search begins.
  (draft, uses, links) = db.snapshot(tx => {
    program = drafts.find_to_change(edit tx, coach, id, asked.revision)
    found = uses_in(edit tx, coach, program.draft.value, asked)
    _ = drafts.revised(program, spliced(program.draft.value, asked, found))  // as in a preview
    (program.draft.value, found, library.links(edit tx, coach))
  })

  if start_on is not none and uses.is_empty() {
    fail error.bad_request("`start_on` needs a phrase to insert.", code: "nothing_to_start")
  }

  wanted = fits.Wanted { start: asked.at, end: asked.at + asked.remove, uses, start_on, resume_on }
  request.compute(() => {
    fitting = fits.find(draft, wanted, links) catch SearchTooLarge {} {
      fail error.conflict(
        "Too many runs of links would leave it unclear which repeats stay. Change a shorter passage.",
        code: "search_too_large",
      )
    }

    FitsView {
      beats_to_fill: fitting.beats_to_fill,
      fits: fitting.fits.map(fit => fit_view(fit, asked)),
    }
  })
}

// ## Accents

data NewAccents is Json { revision: Int, accents: Accents }

spec fn can_be_marked(draft: Draft, accent: Accent) -> Bool {
  (any step in draft.tracks.of(accent.partner).steps { step.id == accent.step_id })
    or any was in draft.accents {
      was.partner == accent.partner and was.step_id == accent.step_id
    }
}

fn with_accents(draft: Draft, marked: Accents) -> Draft {
  claim succeeds == every accent in marked { can_be_marked(draft, accent) }
  claim if succeeds {
    result.accents == marked and result.sections == draft.sections and result.tracks == draft.tracks
  }

  claim if succeeds { result.music_beats == draft.music_beats }

  for at, accent in marked {
    // One that has lost its step can be sent back, so that the coach can mend them one at a time.
    is_known =
      draft.accents.any(was => was.partner == accent.partner and was.step_id == accent.step_id)
    if not (is_known or draft.tracks.of(accent.partner).has(accent.step_id)) {
      fail error.conflict(
        "accents[{at}] names a step that its partner doesn't have.",
        code: "no_such_step",
      )
    }
  }

  var changed = draft
  changed.accents = marked
  changed
}

fn set_accents(coach: Coach, edit tx: Tx, id: Int, new: NewAccents) -> DraftView {
  program = drafts.find_to_change(edit tx, coach, id, new.revision)
  saved = drafts.save(edit tx, coach, program, with_accents(program.draft.value, new.accents))
  draft_view.of(edit tx, coach, saved)
}

// ## Music

// `beats` may be null, which clears the music, but it can't be left out.
data NewMusic is Json { revision: Int, beats: MusicBeats?? }

fn set_music(coach: Coach, edit tx: Tx, id: Int, new: NewMusic) -> DraftView {
  beats = error.check_field("beats", new.beats, "is needed")
  program = drafts.find_to_change(edit tx, coach, id, new.revision)
  var changed = program.draft.value
  changed.music_beats = beats
  saved = drafts.save(edit tx, coach, program, changed)
  draft_view.of(edit tx, coach, saved)
}
