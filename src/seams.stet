// Where one phrase meets the next, and the linking moves that would join them if they disagree.
import json { Json }
import ./draft { Draft, Use }
import ./moves { Beats, Stance, Stances }
import ./pair { Pair, Partner }
import ./phrase { Phrase }

// How the partners end one section, and how they start the one at `at`. That's also the position
// at which to splice in a linking move.
pub data Seam { at: Int, ends: Stances, starts: Stances }

// Whether that partner ends the previous section as `end`, and starts the one at `at` as `start`.
spec fn meets(draft: Draft, at: Int, who: Partner, end: Stance, start: Stance) -> Bool {
  steps = draft.tracks.of(who).steps
  first = draft.steps_before(at, who)
  0 < first < steps.size and steps[first - 1].move.end == end and steps[first].move.start == start
}

spec fn jumps(draft: Draft, at: Int, who: Partner) -> Bool {
  steps = draft.tracks.of(who).steps
  first = draft.steps_before(at, who)
  0 < first < steps.size and steps[first - 1].move.end != steps[first].move.start
}

// A phrase's own steps always connect, so a draft can only be broken at its seams.
pub fn broken_seams(draft: Draft) -> List<Seam> {
  // A seam is listed exactly when either partner's foot, direction or hold jumps there.
  claim every at in 1..draft.sections.size {
    result.any(seam => seam.at == at) == (jumps(draft, at, :lead) or jumps(draft, at, :follow))
  }

  claim every seam in result {
    0 < seam.at < draft.sections.size
      and meets(draft, seam.at, :lead, seam.ends.lead, seam.starts.lead)
      and meets(draft, seam.at, :follow, seam.ends.follow, seam.starts.follow)
  }

  var broken = List<Seam>()
  for at in 1..draft.sections.size {
    (ends, starts) = (draft.stances_before(at), draft.stances_at(at))
    if ends != starts { broken.push(Seam { at, ends, starts }) }
  }

  broken
}

pub type Aspect = foot | direction | hold
pub Aspect is Json

pub fn disagreements(end: Stance, start: Stance) -> List<Aspect> {
  claim result.is_empty() == (end == start)
  claim result.has(:foot) == (end.foot != start.foot)
  claim result.has(:direction) == (end.direction != start.direction)
  claim result.has(:hold) == (end.hold != start.hold)

  var aspects = List<Aspect>()
  if end.foot != start.foot { aspects.push(:foot) }
  if end.direction != start.direction { aspects.push(:direction) }
  if end.hold != start.hold { aspects.push(:hold) }
  aspects
}

// ## Linking moves

// Whether that partner starts and ends this use of a phrase in these stances.
spec fn runs_between(use: Use, who: Partner, start: Stance, end: Stance) -> Bool {
  part = use.phrase.parts.of(who)
  (first, last) = (part[0].move, part[part.size - 1].move)
  if use.is_mirrored {
    moves.is_reflection(start, first.start) and moves.is_reflection(end, last.end)
  } else {
    first.start == start and last.end == end
  }
}

// A linking move, one way round. `start` and `end` are as it's skated, so they're mirrored if it
// is.
pub type Link {
  pub readonly use: Use,
  pub readonly name: Text,
  pub readonly start: Stances,
  pub readonly end: Stances,
  pub readonly beats: Pair<Beats>,
}
  claim runs_between(@use, :lead, @start.lead, @end.lead)
  claim runs_between(@use, :follow, @start.follow, @end.follow)

fn Link.new(take use: Use, name: Str) -> Link {
  parts = use.phrase.parts
  Link {
    start: parts.map(part => part[0].move.start.mirrored_if(use.is_mirrored)),
    end: parts.map(part => part[part.size - 1].move.end.mirrored_if(use.is_mirrored)),
    beats: parts.map(part => part.sum(step => step.move.beats)),
    name,
    use,
  }
}

// Returns a library's linking move as it's written, and its mirror image if that's different.
pub fn both_ways(phrase_id: Int, name: Str, phrase: Phrase) -> List<Link> {
  claim every link in result {
    link.use.phrase_id == phrase_id and link.use.phrase == phrase
  }

  // Each way round is there once.
  claim result.size == if phrase.mirrored() == phrase { 1 } else { 2 }
  claim every at, link in result { link.use.is_mirrored == (at == 1) }

  claim every link in result {
    link.beats.lead == phrase.parts.lead.sum(step => step.move.beats)
      and link.beats.follow == phrase.parts.follow.sum(step => step.move.beats)
  }

  plain = Link(Use { phrase_id, is_mirrored: false, phrase }, name)
  if phrase.is_own_mirror_image() { return [plain] }
  [plain, Link(Use { phrase_id, is_mirrored: true, phrase }, name)]
}

spec fn joins(link: Link, seam: Seam) -> Bool {
  opaque

  runs_between(link.use, :lead, seam.ends.lead, seam.starts.lead)
    and runs_between(link.use, :follow, seam.ends.follow, seam.starts.follow)
}

fn Link.fits(self, seam: Seam) -> Bool {
  claim result == joins(self, seam)

  @start == seam.ends and @end == seam.starts
}

// How far apart the partners' total beats would be with this link.
spec fn gap_with(link: Link, totals: Pair<Beats>) -> Beats {
  (lead, follow) = (totals.lead + link.beats.lead, totals.follow + link.beats.follow)
  max(lead, follow) - min(lead, follow)
}

spec fn is_no_worse(link: Link, other: Link, totals: Pair<Beats>) -> Bool {
  if gap_with(link, totals) == gap_with(other, totals) {
    link.beats.lead + link.beats.follow <= other.beats.lead + other.beats.follow
  } else {
    gap_with(link, totals) < gap_with(other, totals)
  }
}

pub const max_offers = 5

// Returns the links that join a seam. Those that leave the partners' total beats closest come
// first, and then the shortest. `totals` are their beats without a link.
pub fn offers(seam: Seam, totals: Pair<Beats>, links: [Link]) -> List<read Link> {
  claim every offer in result { links.has(offer) and joins(offer, seam) }
  claim result.size == min(links.count(link => joins(link, seam)), max_offers)

  // None is offered twice in place of another.
  claim every link in links {
    result.count(each => each == link) <= links.count(each => each == link)
  }

  // The best come first, and none that's left out is better than one that's offered.
  claim every at in 1..result.size { is_no_worse(result[at - 1], result[at], totals) }
  claim every link in links {
    if joins(link, seam) and not result.has(link) {
      every offer in result { is_no_worse(offer, link, totals) }
    }
  }

  var fitting = List<read Link>()
  for done, link in links {
    invariant every one in links {
      fitting.count(each => each == one) <= links[..done].count(each => each == one)
    }

    if link.fits(seam) { fitting.push(link) }
  }

  fitting.sort_by(link => {
    gap = totals.lead + link.beats.lead - totals.follow - link.beats.follow
    (gap.abs(), link.beats.lead + link.beats.follow)
  })

  prove every link in links {
    if joins(link, seam) { fitting.has(link) }
  }

  fitting.truncate(max_offers)
  fitting
}
