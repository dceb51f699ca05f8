// The ways to add links to a splice, so that it connects and keeps time with the music.
//
// runs.stet proposes them from the links' ends and beats alone. Each is then really spliced in, to
// see whether that's refused and what becomes of the accents.
import ./accents { Beat }
import ./draft { Draft, Use, max_sections, max_steps }
import ./moves { Beats }
import ./pair { Pair, Partner, each_partner }
import ./phrase { PhraseStepId }
import ./runs { Gap, Middle, Repeat, Run, Span, Stances }
import ./seams { Link }
import ./timing

pub const max_fits = 5

// These keep a search to a few seconds. Trying every pair in a full library takes a sixth of that
// work, so they're only reached if links have steps that the removed passage repeats.
const limits = runs.Limits { runs: 100, work: 100_000_000 }

// A splice of `uses` in place of the sections in `from..to`, and the beats that it should land on.
pub data Wanted {
  from: Size,
  to: Size,
  uses: List<Use>,
  start_on: Beat? = none,
  resume_on: Beat? = none,
}

// `uses` has the links too, and `links_before` of them come before the phrases that were wanted.
pub data Fit { uses: List<Use>, links_before: Size, lost_accents: Int }

pub data Fitting { beats_to_fill: Pair<Beats>, fits: List<Fit> }

pub data SearchTooLarge {}

// The beat on which that partner starts a section, or would start one after the last.
fn beat_of(draft: Draft, section: Size, who: Partner) -> Beats {
  1 + timing.total_beats(draft.tracks.of(who).steps[..draft.start_of(section, who)])
}

// The beat on which what follows the new passage has to start.
fn resume_beat(draft: Draft, wanted: Wanted, who: Partner) -> Beats {
  if wanted.resume_on is some(beat) { return beat }
  if wanted.to == draft.sections.size and draft.music_beats is some(length) { return length + 1 }
  beat_of(draft, wanted.to, who)
}

// ## Describing the gap

// How the partners end the section before this one, unless it's the first.
fn stances_before(draft: Draft, section: Size) -> Stances? {
  if section == 0 { return none }
  each_partner(who => draft.tracks.of(who).steps[draft.start_of(section, who) - 1].move.end)
}

// How the partners start this section, unless it's after the last.
fn stances_at(draft: Draft, section: Size) -> Stances? {
  if section == draft.sections.size { return none }
  each_partner(who => draft.tracks.of(who).steps[draft.start_of(section, who)].move.start)
}

fn middle_of(unlinked: Draft, wanted: Wanted) -> Middle? {
  if wanted.uses.is_empty() { return none }
  Middle {
    start: stances_at(unlinked, wanted.from) else panic("a phrase starts here"),
    end: stances_before(unlinked, wanted.from + wanted.uses.size) else panic("a phrase ends here"),
    beats_before: wanted.start_on.map(beat => {
      each_partner(who => beat - beat_of(unlinked, wanted.from, who))
    }),
  }
}

// `unlinked` is the draft after the splice, with no links added.
fn gap_in(draft: Draft, unlinked: Draft, wanted: Wanted) -> Gap {
  next = wanted.from + wanted.uses.size
  Gap {
    start: stances_before(unlinked, wanted.from),
    middle: middle_of(unlinked, wanted),
    end: stances_at(unlinked, next),
    beats: each_partner(who => resume_beat(draft, wanted, who) - beat_of(unlinked, next, who)),
    spare_sections: max_sections - unlinked.sections.size,
    spare_steps: unlinked.tracks.map(track => max_steps - track.steps.size),
  }
}

// Counts each step that the passage has more than once, and that only a link could put back. A
// section that's named, and the phrase that names it, are paired apart from the rest.
fn removed_repeats(draft: Draft, wanted: Wanted, who: Partner) -> Map<PhraseStepId, Int> {
  var counts = Map<PhraseStepId, Int>()
  for at in wanted.from..wanted.to {
    if wanted.uses.any(use => use.from_section == at) { continue }
    for step in draft.tracks.of(who).steps[draft.start_of(at, who)..draft.start_of(at + 1, who)] {
      counts.increment(step.source)
    }
  }

  for use in wanted.uses {
    if use.from_section is not none { continue }
    for step in use.phrase.parts.of(who) { counts.swap_remove(step.id) }
  }

  counts.filter((_, count) => count > 1)
}

fn span_of(link: Link, removed: Pair<Map<PhraseStepId, Int>>) -> Span {
  parts = link.phrase.parts
  var repeats = Set<Repeat>()
  for partner in Partner.all {
    for step in parts.of(partner) {
      count = removed.of(partner).get(step.id) else continue
      repeats.add(Repeat { partner, source: step.id, count })
    }
  }

  Span {
    start: parts.map(part => part[0].move.start),
    end: parts.map(part => part[part.size - 1].move.end),
    beats: link.beats,
    steps: parts.map(part => part.size),
    repeats,
  }
}

// ## Trying each run

fn with_links(uses: [Use], run: Run, links: [Link]) -> List<Use> {
  added = run.links.map(at => Use {
    phrase_id: links[at].phrase_id,
    is_mirrored: links[at].is_mirrored,
    phrase: links[at].phrase.mirrored_if(links[at].is_mirrored),  // A use has it as it's written.
  })

  added[..run.before] + uses + added[run.before..]
}

// Returns none if the splice would be refused.
fn try_splice(draft: Draft, wanted: Wanted, take uses: List<Use>, links_before: Size) -> Fit? {
  after = draft.spliced(wanted.from, wanted.to, uses) catch _ { return none }
  if after.is_too_long() { return none }
  checked = accents.check_all(after.accents, timing.both_timed(after.tracks))
  Fit { uses, links_before, lost_accents: checked.count(each => each.state is not :on_its_step) }
}

// Returns the first fits. `links` are in order of id, with each as written before its mirror image.
// The splice has to be one that's accepted as it is.
pub fn find(draft: Draft, wanted: Wanted, links: [Link]) -> Fitting {
  require wanted.from <= wanted.to <= draft.sections.size

  unlinked = draft.spliced(wanted.from, wanted.to, wanted.uses) catch _ {
    panic("the splice has been previewed")
  }

  gap = gap_in(draft, unlinked, wanted)
  var fitting = Fitting { beats_to_fill: gap.beats, fits: [] }

  // No link goes between the inserted phrases, so a break there can't be mended.
  for at in wanted.from + 1..wanted.from + wanted.uses.size {
    if stances_before(unlinked, at) != stances_at(unlinked, at) { return fitting }
  }

  removed = each_partner(who => removed_repeats(draft, wanted, who))
  found = runs.find(gap, links.map(link => span_of(link, removed)), limits)
  for run in found.runs {
    uses = with_links(wanted.uses, run, links)

    // If an inserted phrase is a link too, two runs can make the same splice.
    if fitting.fits.any(fit => fit.uses == uses) { continue }
    fitting.fits.push(try_splice(draft, wanted, uses, run.before) else continue)
    if fitting.fits.size == max_fits { return fitting }
  }

  if found.is_cut_short { fail SearchTooLarge {} }
  fitting
}
