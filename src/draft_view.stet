// What a coach is shown of a draft.
import json { Json }
import server/db { Tx }
import server/row_ids { Id }
import ./access { Coach, Phrases, Programs }
import ./accents
import ./draft { Draft }
import ./drafts { Program, Status }
import ./feedback
import ./holds
import ./library
import ./moves { Beats, Stances }
import ./pair { Pair, each_partner }
import ./relearn { Changes }
import ./seams { Aspect }
import ./timing { MusicBeats, Timed }
import ./versions

pub data DraftView is Json {
  id: Id<Programs>,
  revision: Int,
  name: Text,
  status: Status,
  beats: Pair<Beats>,
  music_beats: MusicBeats?,
  sections: List<SectionView>,
  steps: Pair<List<Timed>>,
  breaks: List<Break>,
  hold_clashes: List<holds.Clash>,
  accents: List<accents.Checked>,
  set_aside_feedback: List<Int>,
  since_approval: Pair<Changes>?,  // What approving this draft would make the skaters relearn.
}

pub DraftView is row_ids.Searchable { skip steps, accents, since_approval }

// `starts_on` shows where the partners drift apart, if their beats don't agree.
pub data SectionView is Json {
  phrase_id: Int,
  is_mirrored: Bool,
  starts_on: Pair<Beats>,
  step_ids: Pair<List<Int>>,
}

fn section_view(draft: Draft, at: Size, steps: Pair<List<Timed>>) -> SectionView {
  SectionView {
    phrase_id: draft.sections[at].phrase_id,
    is_mirrored: draft.sections[at].is_mirrored,
    starts_on: each_partner(who => steps.of(who)[draft.start_of(at, who)].beat),
    step_ids: each_partner(who => draft.steps_in(at, who).map(step => step.id)),
  }
}

pub data Break is Json {
  at: Int,
  ends: Stances,
  starts: Stances,
  disagree: Pair<List<Aspect>>,
  links: List<Offer>,
}

pub data Offer is Json { phrase_id: Id<Phrases>, name: Text, is_mirrored: Bool, beats: Pair<Beats> }

fn breaks(edit tx: Tx, coach: Coach, draft: Draft, totals: Pair<Beats>) -> List<Break> {
  broken = seams.broken_seams(draft)
  if broken.is_empty() { return [] }
  links = library.links(edit tx, coach)
  broken.map(seam => Break {
    at: seam.at,
    ends: seam.ends,
    starts: seam.starts,
    disagree: each_partner(who => seams.disagreements(seam.ends.of(who), seam.starts.of(who))),
    links: seams.offers(seam, totals, links).map(link => Offer {
      phrase_id: Id(link.use.phrase_id),
      name: link.name,
      is_mirrored: link.use.is_mirrored,
      beats: link.beats,
    }),
  })
}

fn since_approval(
  edit tx: Tx,
  coach: Coach,
  program: Program,
  steps: Pair<List<Timed>>,
) -> Pair<Changes>? {
  proved require timing.are_distinct(steps.lead) and timing.are_distinct(steps.follow)

  // Each partner's steps are compared with their own in the latest version.
  claim if succeeds { (result is none) == (program.latest_version is none) }
  claim if succeeds and result is some(changes) {
    any versions.find(_, _, id, number) returned latest {
      id == program.id
        and program.latest_version == number
        and relearn.tells(
          changes.lead.relearn,
          changes.lead.dropped,
          latest.timed().lead,
          steps.lead,
        )
        and relearn.tells(
          changes.follow.relearn,
          changes.follow.dropped,
          latest.timed().follow,
          steps.follow,
        )
    }
  }

  number = try program.latest_version
  known = versions.find(edit tx, access.versions(coach).read_only(), program.id, number).timed()
  each_partner(who => relearn.compare(known.of(who), steps.of(who)))
}

pub fn of(edit tx: Tx, coach: Coach, program: Program) -> DraftView {
  spec tracks = program.draft.value.tracks
  claim if succeeds { result.revision == program.revision }
  claim if succeeds { timing.are_timings_of(result.steps, tracks) }
  claim if succeeds { holds.are_clashes_in(result.hold_clashes, result.steps) }
  claim if succeeds {
    accents.are_checked(result.accents, program.draft.value.accents, result.steps)
  }

  claim if succeeds {
    result.beats.lead == tracks.lead.steps.sum(step => step.move.beats)
      and result.beats.follow == tracks.follow.steps.sum(step => step.move.beats)
  }

  draft = program.draft.value
  beats = draft.tracks.map(track => timing.total_beats(track.steps))
  steps = timing.both_timed(draft.tracks)
  DraftView {
    id: Id(program.id),
    revision: program.revision,
    name: program.name,
    status: program.status,
    beats,
    music_beats: draft.music_beats,
    sections: List.filled_by(draft.sections.size, at => section_view(draft, at, steps)),
    hold_clashes: holds.clashes(steps),
    accents: accents.check_all(draft.accents, steps),
    since_approval: since_approval(edit tx, coach, program, steps),
    steps,
    breaks: breaks(edit tx, coach, draft, beats),
    set_aside_feedback: feedback.set_aside(edit tx, coach, program.id, draft.tracks),
  }
}
