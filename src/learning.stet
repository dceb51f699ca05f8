// The routes by which skaters keep up with a program.
import error
import json { Json }
import sql { Row }
import server/db { Tx }
import server/http { SignedIn }
import server/verbs { Verbs }
import ./access
import ./accents { Checked }
import ./pair { Pair, Partner }
import ./relearn { Lesson }
import ./timing { Timed }
import ./versions

pub fn add_routes(edit router: http.Router<Text>) {
  router.query("GET /programs/:id/changes", show_changes)
  router.change("PUT /programs/:id/learned", mark_learned)
}

data Progress is Row {
  id: Int,
  latest_version: Int?,
  lead_id: Int?,
  follow_id: Int?,
  lead_learned: Int?,
  follow_learned: Int?,
}

fn find_progress(caller: SignedIn<Text>, edit tx: Tx, id: Int) -> Progress {
  error.found(tx.find<Progress>(access.visible_programs(caller), id))
}

// `since` is none for a skater who hasn't learned any version, and then every step is new.
data PartChanges is Json { since: Int?, relearn: List<Lesson>, dropped: List<Timed> }

data ChangesView is Json {
  version: Int,
  lead: PartChanges,
  follow: PartChanges,
  lost_accents: List<Checked>,
}

// Without `since`, each part is compared with the version that its own skater has learned.
data Baseline is http.Query { since: Int? = none }

fn show_changes(caller: SignedIn<Text>, edit tx: Tx, id: Int, asked: Baseline) -> ChangesView {
  progress = find_progress(caller, edit tx, id)
  number = progress.latest_version
    else fail error.conflict("No version has been approved yet.", code: "not_approved")

  rows = access.visible_versions(caller)
  latest = versions.find(edit tx, rows, id, number)
  (steps, learned) =
    (latest.timed(), Pair { lead: progress.lead_learned, follow: progress.follow_learned })
  parts = pair.each_partner(partner => {
    since = asked.since else learned.of(partner)
    known: List<Timed> = match since {
      some(earlier) => versions.find(edit tx, rows, id, earlier).timed().of(partner)
      none => []
    }

    changes = relearn.compare(known, steps.of(partner))
    PartChanges { since, relearn: changes.relearn, dropped: changes.dropped }
  })

  lost_accents = latest.checked_accents().filter(accent => accent.state is not :on_its_step)
  ChangesView { version: number, lead: parts.lead, follow: parts.follow, lost_accents }
}

data Learned is Json { version: Int }

fn mark_learned(caller: SignedIn<Text>, edit tx: Tx, id: Int, learned: Learned) {
  progress = find_progress(caller, edit tx, id)
  me = access.account_id(caller)
  if progress.lead_id != me and progress.follow_id != me {
    fail error.forbidden("Only its skaters learn a program.")
  }

  if not 1 <= learned.version <= (progress.latest_version else 0) {
    fail error.conflict("That version hasn't been approved.", code: "not_approved")
  }

  partner: Partner = if progress.lead_id == me { :lead } else { :follow }
  tx.must_change(access.mark_learned(caller, id, partner, learned.version))
}
