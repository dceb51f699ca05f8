// The route that lists the fits for a splice. fits.stet finds them.
import error
import format
import json { Json }
import server/db
import server/http
import server/verbs { Verbs }
import ./access { Coach }
import ./accents { Beat }
import ./fits { Fit, SearchTooLarge }
import ./library
import ./moves { Beats }
import ./pair { Pair }
import ./splices { Inserted, Prepared, Splice }

pub fn add_routes(edit router: http.Router<Text>) {
  // The search runs beside the other requests, so it can have longer.
  router.with(http.Options { cpu: 20s }, group => {
    group.read("POST /programs/:id/splices/fits", list_fits)
  })
}

data TimedSplice is Json {
  splice: format.Flat<Splice>,
  start_on: Beat? = none,
  resume_on: Beat? = none,
}

data FitView is Json { splice: Splice, lost_accents: Int }
data FitsView is Json { beats_to_fill: Pair<Beats>, fits: List<FitView> }

fn fit_view(fit: Fit, asked: Splice) -> FitView {
  insert = fit.uses.map(use => Inserted {
    phrase_id: use.phrase_id,
    is_mirrored: use.is_mirrored,
    origin: use.origin,
  })

  FitView { splice: Splice { ..asked, insert }, lost_accents: fit.lost_accents }
}

fn list_fits(coach: Coach, request: http.Request, id: Int, sent: TimedSplice) -> FitsView {
  (asked, start_on, resume_on) = (sent.splice.value, sent.start_on, sent.resume_on)

  // The database's connection is given back before the search begins.
  (prepared, links) = db.snapshot(tx => {
    (splices.prepare(edit tx, coach, id, asked), library.links(edit tx, coach))
  })

  Prepared { program, uses, draft: unlinked } = take prepared
  if start_on is not none and uses.is_empty() {
    fail error.bad_request("`start_on` needs a phrase to insert.", code: "nothing_to_start")
  }

  wanted = fits.Wanted { start: asked.at, end: asked.at + asked.remove, uses, start_on, resume_on }
  request.compute(() => {
    found = fits.find(program.draft.value, unlinked, wanted, links) catch SearchTooLarge {} {
      fail error.conflict(
        "Too many runs of links would leave it unclear which repeats stay. Change a shorter passage.",
        code: "search_too_large",
      )
    }

    FitsView {
      beats_to_fill: found.beats_to_fill,
      fits: found.fits.map(fit => fit_view(fit, asked)),
    }
  })
}
