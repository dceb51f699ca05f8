// Approving a draft keeps it as a version, which never changes.
import error
import json { Json }
import sql { Row }
import server/db { Tx }
import server/http { Created, SignedIn }
import server/verbs { Verbs }
import ./access { Coach, Versions }
import ./accents { Accent, Checked }
import ./approved { Approved, Fault }
import ./drafts { Program }
import ./moves { Beats }
import ./pair { Pair }
import ./quota
import ./revision { Seen }
import ./roster
import ./timing { Timed }
import ./track { Track }

pub fn add_routes(edit router: http.Router<Text>) {
  router.change("POST /programs/:id/versions", approve)
  router.query("GET /programs/:id/versions/:number", show)
}

pub type SavedAccents = distinct List<Accent>
pub SavedAccents is Json { is_saved = true }

pub data Version is Row {
  number: Int,
  approved_at: Moment,
  steps: json.AsText<Approved>,
  accents: json.AsText<SavedAccents>,
}

pub fn Version.timed(self) -> Pair<List<Timed>> {
  claim timing.are_timings_of(result, @steps.value.tracks)

  timing.both_timed(@steps.value.tracks)
}

pub fn Version.checked_accents(self) -> List<Checked> {
  claim accents.are_checked(result, @accents.value.value, @timed())

  accents.check_all(@accents.value.value, @timed())
}

pub fn find(edit tx: Tx, rows: sql.Rows<Versions>, program_id: Int, number: Int) -> Version {
  error.found(tx.one<Version>("""
    select number, approved_at, steps, accents from {rows}
    where program_id = {program_id} and number = {number}
    """))
}

// A coach works on the draft, and a skater on the latest version.
pub fn tracks_shown_to(caller: SignedIn<Text>, edit tx: Tx, program_id: Int) -> Pair<Track> {
  if access.is_coach(caller) {
    program = error.found(tx.find<Program>(access.visible_programs(caller), program_id))
    return program.draft.value.tracks
  }

  latest = roster.find(caller, edit tx, program_id).latest_version
    else return Pair { lead: Track(), follow: Track() }
  find(edit tx, access.visible_versions(caller), program_id, latest).steps.value.tracks
}

fn refusal(fault: Fault) -> error.Error {
  match fault {
    :no_steps => error.conflict("The draft has no steps.", code: "no_steps")
    :not_connected =>
      error.conflict("A step doesn't begin as the previous one ends.", code: "not_connected")
    :uneven_beats => error.conflict("The partners' total beats differ.", code: "uneven_beats")
  }
}

data Added is Json { number: Int }

fn approve(coach: Coach, edit tx: Tx, id: Int, seen: Seen) -> Created<Added> {
  // A program that has music is only approved at exactly that length.
  claim if succeeds {
    any drafts.find_to_change(_, _, found_id, _) returned found {
      found_id == id
        and approved.ends_with_music(found.draft.value.tracks, found.draft.value.music_beats)
    }
  }

  program = drafts.find_to_change(edit tx, coach, id, seen.revision)
  if program.status is :approved {
    fail error.conflict("This draft has been approved already.", code: "already_approved")
  }

  draft = program.draft.value
  steps = approved.approve(draft.tracks) catch fault { fail refusal(fault) }
  earlier = program.latest_version else 0
  quota.check_room(:versions, earlier)
  if not approved.meets_music(steps.tracks, draft.music_beats) {
    fail error.conflict("The draft isn't as long as its music.", code: "wrong_length")
  }

  number = earlier + 1
  tx.execute("""
    insert into {access.versions(coach).under_parent(id)} (number, steps, accents)
    values ({number}, {json.AsText(steps)}, {json.AsText(SavedAccents(copy draft.accents))})
    """)

  tx.save(access.programs(coach), program, Program {
    ..program,
    status: :approved,
    latest_version: number,
  })

  Created(Added { number })
}

data VersionView is Json {
  number: Int,
  approved_at: Moment,
  beats: Beats,
  steps: Pair<List<Timed>>,
  accents: List<Checked>,
}

fn Version.view(self) -> VersionView {
  claim result.number == @number and timing.are_timings_of(result.steps, @steps.value.tracks)
  claim accents.are_checked(result.accents, @accents.value.value, result.steps)

  // The one total is right for both partners.
  claim result.beats == @steps.value.tracks.lead.steps.sum(step => step.move.beats)
  claim result.beats == @steps.value.tracks.follow.steps.sum(step => step.move.beats)

  VersionView {
    number: @number,
    approved_at: @approved_at,
    beats: timing.total_beats(@steps.value.tracks.lead.steps),
    steps: @timed(),
    accents: @checked_accents(),
  }
}

fn show(caller: SignedIn<Text>, edit tx: Tx, id: Int, number: Int) -> VersionView {
  find(edit tx, access.visible_versions(caller), id, number).view()
}
