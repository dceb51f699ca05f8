// The routes by which skaters keep up with a program.
import error
import json { Json }
import sql { Row }
import server/db { Tx }
import server/http { SignedIn }
import server/verbs { Verbs }
import ./access
import ./accents { Checked }
import ./pair { Pair, Partner }
import ./relearn { Lesson }
import ./timing { Timed }
import ./versions { Version }

pub fn add_routes(edit router: http.Router<Text>) {
  router.query("GET /programs/:id/changes", show_changes)
  router.change("PUT /programs/:id/learned", mark_learned)
}

data Progress is Row {
  id: Int,
  latest_version: Int?,
  lead_id: Int?,
  follow_id: Int?,
  lead_learned: Int?,
  follow_learned: Int?,
}

fn find_progress(caller: SignedIn<Text>, edit tx: Tx, id: Int) -> Progress {
  error.found(tx.find<Progress>(access.visible_programs(caller), id))
}

// `since` is none for a skater who hasn't learned any version, and then every step is new.
data PartChanges is Json { since: Int?, relearn: List<Lesson>, dropped: List<Timed> }

data ChangesView is Json {
  version: Int,
  lead: PartChanges,
  follow: PartChanges,
  lost_accents: List<Checked>,
}

// Whether `told` takes that partner from their steps in `learned` to their steps in `latest`.
spec fn brings_up_to_date(
  told: PartChanges,
  partner: Partner,
  learned: Version?,
  latest: Version,
) -> Bool {
  now = latest.timed().of(partner)
  match learned {
    some(known) => told.since == known.number
      and relearn.tells(told.relearn, told.dropped, known.timed().of(partner), now)
    none => told.since is none and relearn.tells(told.relearn, told.dropped, [], now)
  }
}

// `learned` has the version that each partner knows.
fn changes_between(learned: Pair<Version?>, latest: Version) -> ChangesView {
  claim result.version == latest.number
  claim brings_up_to_date(result.lead, :lead, learned.lead, latest)
  claim brings_up_to_date(result.follow, :follow, learned.follow, latest)

  // An accent is listed exactly when it isn't on its step.
  claim every each in latest.checked_accents() {
    result.lost_accents.has(each) == (each.state is not :on_its_step)
  }

  claim every each in result.lost_accents { latest.checked_accents().has(each) }

  steps = latest.timed()
  parts = pair.each_partner(partner => {
    known: List<Timed> = match learned.of(partner) {
      some(version) => version.timed().of(partner)
      none => []
    }

    changes = relearn.compare(known, steps.of(partner))
    PartChanges {
      since: learned.of(partner)?.number,
      relearn: changes.relearn,
      dropped: changes.dropped,
    }
  })

  lost_accents = latest.checked_accents().filter(accent => accent.state is not :on_its_step)
  ChangesView { version: latest.number, lead: parts.lead, follow: parts.follow, lost_accents }
}

// Without `since`, each part is compared with the version that its own skater has learned.
data Baseline is http.Query { since: Int? = none }

fn show_changes(caller: SignedIn<Text>, edit tx: Tx, id: Int, asked: Baseline) -> ChangesView {
  progress = find_progress(caller, edit tx, id)
  number = progress.latest_version
    else fail error.conflict("No version has been approved yet.", code: "not_approved")

  rows = access.visible_versions(caller)
  latest = versions.find(edit tx, rows, id, number)
  numbers = Pair { lead: progress.lead_learned, follow: progress.follow_learned }
  learned = pair.each_partner(partner => {
    since = try (asked.since else numbers.of(partner))
    some(versions.find(edit tx, rows, id, since))
  })

  changes_between(learned, latest)
}

data Learned is Json { version: Int }

fn mark_learned(caller: SignedIn<Text>, edit tx: Tx, id: Int, learned: Learned) {
  access.lock_program(caller, edit tx, id)
  progress = find_progress(caller, edit tx, id)
  me = access.account_id(caller)
  if progress.lead_id != me and progress.follow_id != me {
    fail error.forbidden("Only its skaters learn a program.")
  }

  if not 1 <= learned.version <= (progress.latest_version else 0) {
    fail error.conflict("That version hasn't been approved.", code: "not_approved")
  }

  partner: Partner = if progress.lead_id == me { :lead } else { :follow }
  tx.must_change(access.mark_learned(caller, id, partner, learned.version))
}
