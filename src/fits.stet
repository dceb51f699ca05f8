// The ways to add links to a splice, so that it connects and keeps time with the music.
//
// runs.stet proposes them from the links' ends and beats alone. Each is then really spliced in, to
// see whether that's refused and what becomes of the accents.
import ./accents { Beat }
import ./draft { Draft, Use, max_sections, max_steps }
import ./moves { Beats }
import ./pair { Pair, Partner, each_partner }
import ./phrase { PhraseStepId }
import ./runs { Gap, Middle, Repeat, Run, Span }
import ./seams { Link }
import ./timing
import ./track { Step }

part proofs/fits

pub const max_fits = 5

// These keep a search to a few seconds. Trying every pair in a full library takes a sixth of that
// work, so they're only reached if links have steps that the removed passage repeats.
const limits = runs.Limits { runs: 100, work: 100_000_000 }

// A splice of `uses` in place of the sections in `start..end`, and the beats that it should land
// on.
pub data Wanted {
  start: Size,
  end: Size,
  uses: List<Use>,
  start_on: Beat? = none,
  resume_on: Beat? = none,
}

// `uses` has the links too, and `links_before` of them come before the phrases that were wanted.
pub data Fit { uses: List<Use>, links_before: Size, lost_accents: Int }

pub data Fitting { beats_to_fill: Pair<Beats>, fits: List<Fit> }

pub data SearchTooLarge {}

// ## What a fit has to do

// The beat on which a step starts, by its position.
spec fn step_beat(steps: [Step], at: Int) -> Beats {
  if 0 <= at <= steps.size { 1 + steps[..at].sum(step => step.move.beats) } else { 0 }
}

// Whether the new passage, and the sections on each side, connect for that partner.
spec fn connects(after: Draft, wanted: Wanted, fit: Fit, who: Partner) -> Bool {
  steps = after.tracks.of(who).steps
  first = after.steps_before(wanted.start, who)
  next = after.steps_before(wanted.start + fit.uses.size, who)
  every at in 1..steps.size {
    if first <= at <= next { steps[at].move.start == steps[at - 1].move.end }
  }
}

spec fn lands(after: Draft, draft: Draft, wanted: Wanted, fit: Fit, who: Partner) -> Bool {
  (then, now) = (draft.tracks.of(who).steps, after.tracks.of(who).steps)
  first = after.steps_before(wanted.start + fit.links_before, who)
  next = after.steps_before(wanted.start + fit.uses.size, who)
  (if wanted.start_on is some(beat) { step_beat(now, first) == beat })
    and if wanted.resume_on is some(beat) {
      step_beat(now, next) == beat
    } else if wanted.end == draft.sections.size and draft.music_beats is some(length) {
      now.sum(step => step.move.beats) == length
    } else {
      step_beat(now, next) == step_beat(then, draft.steps_before(wanted.end, who))
    }
}

// Whether that partner's steps after the passage are the same ones, on the same beats.
spec fn keeps_later_beats(after: Draft, draft: Draft, end: Int, who: Partner) -> Bool {
  (then, now) = (draft.tracks.of(who).steps, after.tracks.of(who).steps)
  every at in draft.steps_before(end, who)..then.size {
    moved = at - then.size + now.size
    moved >= 0 and now[moved] == then[at] and step_beat(now, moved) == step_beat(then, at)
  }
}

// `after` is the draft once the fit has been spliced in.
spec fn is_sound(after: Draft, draft: Draft, wanted: Wanted, fit: Fit) -> Bool {
  opaque

  not after.is_too_long() and every who: Partner {
    connects(after, wanted, fit, who)
      and lands(after, draft, wanted, fit, who)
      and if wanted.resume_on is none { keeps_later_beats(after, draft, wanted.end, who) }
  }
}

// Whether the fit has the wanted phrases, in one piece, and no more than three others.
spec fn adds_links(fit: Fit, wanted: Wanted) -> Bool {
  fit.links_before + wanted.uses.size <= fit.uses.size <= wanted.uses.size + 3
    and fit.uses[fit.links_before..fit.links_before + wanted.uses.size] == wanted.uses
}

// ## Timing

// The beat on which that partner starts a section, or would start one after the last.
fn beat_of(draft: Draft, section: Size, who: Partner) -> Beats {
  claim result == step_beat(draft.tracks.of(who).steps, draft.steps_before(section, who))

  1 + timing.total_beats(draft.tracks.of(who).steps[..draft.start_of(section, who)])
}

// The beat on which what follows the new passage has to start.
fn resume_beat(draft: Draft, wanted: Wanted, who: Partner) -> Beats {
  if wanted.resume_on is some(beat) { return beat }
  if wanted.end == draft.sections.size and draft.music_beats is some(length) { return length + 1 }
  beat_of(draft, wanted.end, who)
}

// ## Describing the gap

fn middle_of(unlinked: Draft, wanted: Wanted) -> Middle? {
  if wanted.uses.is_empty() { return none }
  Middle {
    start: unlinked.stances_at(wanted.start),
    end: unlinked.stances_before(wanted.start + wanted.uses.size),
    beats_before: wanted.start_on.map(beat => {
      each_partner(who => beat - beat_of(unlinked, wanted.start, who))
    }),
  }
}

// `unlinked` is the draft after the splice, with no links added.
fn gap_in(draft: Draft, unlinked: Draft, wanted: Wanted) -> Gap {
  next = wanted.start + wanted.uses.size
  Gap {
    start: if wanted.start > 0 { unlinked.stances_before(wanted.start) } else { none },
    middle: middle_of(unlinked, wanted),
    end: if next < unlinked.sections.size { unlinked.stances_at(next) } else { none },
    beats: each_partner(who => resume_beat(draft, wanted, who) - beat_of(unlinked, next, who)),
    spare_sections: max_sections - unlinked.sections.size,
    spare_steps: unlinked.tracks.map(track => max_steps - track.steps.size),
  }
}

// Counts each step that the passage has more than once, and that only a link could put back. A
// phrase and its origin are paired apart from the rest.
fn removed_repeats(draft: Draft, wanted: Wanted, who: Partner) -> Map<PhraseStepId, Int> {
  var counts = Map<PhraseStepId, Int>()
  for at in wanted.start..wanted.end {
    if wanted.uses.any(use => use.origin == at) { continue }
    for step in draft.steps_in(at, who) { counts.increment(step.source) }
  }

  for use in wanted.uses {
    if use.origin is not none { continue }
    for step in use.phrase.parts.of(who) { counts.swap_remove(step.id) }
  }

  counts.filter((_, count) => count > 1)
}

fn span_of(link: Link, removed: Pair<Map<PhraseStepId, Int>>) -> Span {
  parts = link.use.phrase.parts
  var repeats = Set<Repeat>()
  for partner in Partner.all {
    for step in parts.of(partner) {
      count = removed.of(partner).get(step.id) else continue
      repeats.add(Repeat { partner, source: step.id, count })
    }
  }

  Span {
    start: link.start,
    end: link.end,
    beats: link.beats,
    steps: parts.map(part => part.size),
    repeats,
  }
}

// ## Trying each run

fn with_links(uses: [Use], run: Run, links: [Link]) -> List<Use> {
  added = run.links.map(at => links[at].use)
  added[..run.before] + uses + added[run.before..]
}

// The search only saw each link's ends and total beats, so this looks at the steps themselves.
fn is_as_wanted(after: Draft, draft: Draft, wanted: Wanted, fit: Fit, who: Partner) -> Bool {
  proved require after.sections.size
    == draft.sections.size - (wanted.end - wanted.start) + fit.uses.size
  claim if result {
    connects(after, wanted, fit, who) and lands(after, draft, wanted, fit, who)
  }

  steps = after.tracks.of(who).steps
  next = wanted.start + fit.uses.size
  (first, end) = (after.start_of(wanted.start, who), after.start_of(next, who))
  for at in max(first, 1)..min(end + 1, steps.size) {
    if steps[at - 1].move.end != steps[at].move.start { return false }
  }

  starts_on = beat_of(after, wanted.start + fit.links_before, who)
  (wanted.start_on is none or wanted.start_on == starts_on)
    and beat_of(after, next, who) == resume_beat(draft, wanted, who)
}

// Returns none if the splice would be refused.
fn try_splice(draft: Draft, wanted: Wanted, uses: [Use], links_before: Size) -> Fit? {
  require wanted.start <= wanted.end <= draft.sections.size
  claim if result is some(fit) {
    fit.uses == uses
      and fit.links_before == links_before
      and draft.spliced(wanted.start, wanted.end, fit.uses) returns after
      and is_sound(after, draft, wanted, fit)
  }

  after = draft.spliced(wanted.start, wanted.end, uses) catch _ { return none }
  if after.is_too_long() { return none }
  checked = accents.check_all(after.accents, timing.both_timed(after.tracks))
  lost_accents = checked.count(each => each.state is not :on_its_step)
  fit = Fit { uses: copy uses, links_before, lost_accents }
  if not (is_as_wanted(after, draft, wanted, fit, :lead)
      and is_as_wanted(after, draft, wanted, fit, :follow)) {
    panic("the search only finds runs that connect and land on their beats")
  }

  // The check only found the first later step on its beat, and the rest follow from that.
  proof later_steps_stay(after, draft, wanted, fit, :lead)
  proof later_steps_stay(after, draft, wanted, fit, :follow)
  fit
}

// Returns the first fits. `links` are in order of id, with each as written before its mirror image.
// `unlinked` is the draft after the splice, with no links added.
pub fn find(draft: Draft, unlinked: Draft, wanted: Wanted, links: [Link]) -> Fitting {
  require wanted.start <= wanted.end <= draft.sections.size
  claim if succeeds { result.fits.size <= 5 }
  claim if succeeds {
    every fit in result.fits {
      adds_links(fit, wanted)
        and draft.spliced(wanted.start, wanted.end, fit.uses) returns after
        and is_sound(after, draft, wanted, fit)
    }
  }

  gap = gap_in(draft, unlinked, wanted)
  var fitting = Fitting { beats_to_fill: gap.beats, fits: [] }

  // No link goes between the inserted phrases, so a break there can't be mended.
  for at in wanted.start + 1..wanted.start + wanted.uses.size {
    if unlinked.stances_before(at) != unlinked.stances_at(at) { return fitting }
  }

  removed = each_partner(who => removed_repeats(draft, wanted, who))
  found = runs.find(gap, links.map(link => span_of(link, removed)), limits)
  for run in found.runs {
    invariant fitting.fits.size < max_fits
    invariant every fit in fitting.fits {
      adds_links(fit, wanted)
        and draft.spliced(wanted.start, wanted.end, fit.uses) returns after
        and is_sound(after, draft, wanted, fit)
    }

    uses = with_links(wanted.uses, run, links)

    // If an inserted phrase is a link too, two runs can make the same splice.
    if fitting.fits.any(fit => fit.uses == uses) { continue }
    fitting.fits.push(try_splice(draft, wanted, uses, run.before) else continue)
    if fitting.fits.size == max_fits { return fitting }
  }

  if found.is_cut_short { fail SearchTooLarge {} }
  fitting
}
