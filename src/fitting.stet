// The route that lists the fits for a splice. fits.stet finds them.
import error
import format
import json { Json }
import server/db
import server/http
import server/verbs { Verbs }
import ./access { Coach }
import ./accents { Beat }
import ./drafts
import ./fits { Fit, SearchTooLarge }
import ./library
import ./moves { Beats }
import ./pair { Pair }
import ./splices { Inserted, Splice, spliced, uses_in }

pub fn add_routes(edit router: http.Router<Text>) {
  // The search runs beside the other requests, so it can have longer.
  router.with(http.Options { cpu: 20s }, group => {
    group.read("POST /programs/:id/splices/fits", list_fits)
  })
}

data TimedSplice is Json {
  splice: format.Flat<Splice>,
  start_on: Beat? = none,
  resume_on: Beat? = none,
}

data FitView is Json { splice: Splice, lost_accents: Int }
data FitsView is Json { beats_to_fill: Pair<Beats>, fits: List<FitView> }

fn fit_view(fit: Fit, asked: Splice) -> FitView {
  insert = fit.uses.map(use => Inserted {
    phrase_id: use.phrase_id,
    is_mirrored: use.is_mirrored,
    origin: use.origin,
  })

  FitView { splice: Splice { ..asked, insert }, lost_accents: fit.lost_accents }
}

fn list_fits(coach: Coach, request: http.Request, id: Int, sent: TimedSplice) -> FitsView {
  (asked, start_on, resume_on) = (sent.splice.value, sent.start_on, sent.resume_on)

  // The database's connection is given back before the search begins.
  (draft, uses, links) = db.snapshot(tx => {
    program = drafts.find_to_change(edit tx, coach, id, asked.revision)
    found = uses_in(edit tx, coach, program.draft.value, asked)
    _ = drafts.revised(program, spliced(program.draft.value, asked, found))  // as in a preview
    (program.draft.value, found, library.links(edit tx, coach))
  })

  if start_on is not none and uses.is_empty() {
    fail error.bad_request("`start_on` needs a phrase to insert.", code: "nothing_to_start")
  }

  wanted = fits.Wanted { start: asked.at, end: asked.at + asked.remove, uses, start_on, resume_on }
  request.compute(() => {
    fitting = fits.find(draft, wanted, links) catch SearchTooLarge {} {
      fail error.conflict(
        "Too many runs of links would leave it unclear which repeats stay. Change a shorter passage.",
        code: "search_too_large",
      )
    }

    FitsView {
      beats_to_fill: fitting.beats_to_fill,
      fits: fitting.fits.map(fit => fit_view(fit, asked)),
    }
  })
}
