// The routes by which a coach describes a program's music: its accents and its length.
import error
import json { Json }
import server/db { Tx }
import server/http
import server/verbs { Verbs }
import ./access { Coach }
import ./accents { Accent, Accents }
import ./draft { Draft }
import ./draft_view { DraftView }
import ./drafts
import ./fields
import ./timing { MusicBeats }

pub fn add_routes(edit router: http.Router<Text>) {
  router.change("PUT /programs/:id/accents", set_accents)
  router.change("PUT /programs/:id/music", set_music)
}

// ## Accents

data NewAccents is Json { revision: Int, accents: Accents }

spec fn can_be_marked(draft: Draft, accent: Accent) -> Bool {
  (any step in draft.tracks.of(accent.partner).steps { step.id == accent.step_id })
    or any was in draft.accents {
      was.partner == accent.partner and was.step_id == accent.step_id
    }
}

fn with_accents(draft: Draft, marked: Accents) -> Draft {
  claim succeeds == every accent in marked { can_be_marked(draft, accent) }
  claim if succeeds {
    result.accents == marked and result.sections == draft.sections and result.tracks == draft.tracks
  }

  claim if succeeds { result.music_beats == draft.music_beats }

  for at, accent in marked {
    // One that has lost its step can be sent back, so that the coach can mend them one at a time.
    is_known =
      draft.accents.any(was => was.partner == accent.partner and was.step_id == accent.step_id)
    if not (is_known or draft.tracks.of(accent.partner).has(accent.step_id)) {
      fail error.conflict(
        "accents[{at}] names a step that its partner doesn't have.",
        code: "no_such_step",
      )
    }
  }

  var changed = draft
  changed.accents = marked
  changed
}

fn set_accents(coach: Coach, edit tx: Tx, id: Int, new: NewAccents) -> DraftView {
  program = drafts.find_to_change(edit tx, coach, id, new.revision)
  saved = drafts.save(edit tx, coach, program, with_accents(program.draft.value, new.accents))
  draft_view.of(edit tx, coach, saved)
}

// ## Length

data NewMusic is Json { revision: Int, beats: MusicBeats?? }

fn set_music(coach: Coach, edit tx: Tx, id: Int, new: NewMusic) -> DraftView {
  beats = fields.required("beats", new.beats)
  program = drafts.find_to_change(edit tx, coach, id, new.revision)
  var changed = program.draft.value
  changed.music_beats = beats
  saved = drafts.save(edit tx, coach, program, changed)
  draft_view.of(edit tx, coach, saved)
}
