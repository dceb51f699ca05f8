// Terms and lemmas that are only needed inside the proofs about a draft.
part of draft

spec fn step_count(sections: [Section], partner: Partner) -> Int {
  claim result >= 0

  if partner is :lead {
    sections.sum(each => each.sizes.lead)
  } else {
    sections.sum(each => each.sizes.follow)
  }
}

// Whether `steps` has that partner's part of `use` where `sections[at]` says.
spec fn is_laid_out(
  sections: [Section],
  at: Int,
  partner: Partner,
  steps: [PhraseStep],
  use: Use,
) -> Bool {
  if not 0 <= at < sections.size { return false }
  (first, part) = (step_count(sections[..at], partner), use.phrase.parts.of(partner))
  sections[at].phrase_id == use.phrase_id
    and sections[at].is_mirrored == use.is_mirrored
    and sections[at].sizes.of(partner) == part.size
    and first + part.size <= steps.size
    and every i, step in part {
      steps[first + i].id == step.id
        and steps[first + i].move == if use.is_mirrored { step.move.mirrored() } else { step.move }
    }
}

// Where the sections that a splice adds begin.
proof fn offset_inside(
  before: Draft,
  after: Draft,
  from: Int,
  to: Int,
  added: [Section],
  at: Int,
  partner: Partner,
) {
  require 0 <= from <= to <= before.sections.size and 0 <= at <= added.size
  require after.sections == before.sections[..from] + added + before.sections[to..]
  claim after.steps_before(from + at, partner)
    == before.steps_before(from, partner) + step_count(added[..at], partner)
}

// A section that's laid out in `wanted` is still there once `wanted` is in the track.
proof fn new_section_shows(
  before: Draft,
  after: Draft,
  from: Int,
  to: Int,
  added: [Section],
  at: Int,
  partner: Partner,
  wanted: [PhraseStep],
  use: Use,
) {
  require 0 <= from <= to <= before.sections.size and is_laid_out(added, at, partner, wanted, use)
  require after.sections == before.sections[..from] + added + before.sections[to..]

  spec first = before.steps_before(from, partner)
  spec steps = after.tracks.of(partner).steps

  require first + wanted.size <= steps.size
  require every i, step in wanted {
    steps[first + i].move == step.move and steps[first + i].source == step.id
  }

  claim is_skated_as(
    after.passage(from + at, from + at + 1, partner),
    use.phrase.parts.of(partner),
    use.is_mirrored,
  )

  offset_inside(before, after, from, to, added, at, partner)
}

proof fn offsets_grow(draft: Draft, from: Int, to: Int, partner: Partner) {
  require 0 <= from <= to <= draft.sections.size
  claim draft.steps_before(to, partner)
    == draft.steps_before(from, partner) + step_count(draft.sections[from..to], partner)
}

// The two drafts begin with the same `count` sections.
proof fn earlier_section_stays(before: Draft, after: Draft, count: Int, at: Int, partner: Partner) {
  require 0 <= at < count <= min(before.sections.size, after.sections.size)
  require after.sections[..count] == before.sections[..count]

  spec end = before.steps_before(count, partner)

  require end <= after.tracks.of(partner).steps.size
  require after.tracks.of(partner).steps[..end] == before.tracks.of(partner).steps[..end]

  claim after.section(at, partner) == before.section(at, partner)
}

// The sections from `was` on in one draft are those from `now` on in the other.
proof fn later_section_stays(
  before: Draft,
  after: Draft,
  was: Int,
  now: Int,
  at: Int,
  partner: Partner,
) {
  require 0 <= was <= at < before.sections.size and 0 <= now <= after.sections.size
  require after.sections[now..] == before.sections[was..]

  spec tail = before.tracks.of(partner).steps[before.steps_before(was, partner)..]
  spec steps = after.tracks.of(partner).steps

  require tail.size <= steps.size and steps[steps.size - tail.size..] == tail

  claim after.section(at - was + now, partner) == before.section(at, partner)

  offsets_grow(before, was, before.sections.size, partner)
  offsets_grow(after, now, after.sections.size, partner)
  offsets_grow(before, was, at, partner)
  offsets_grow(after, now, at - was + now, partner)
}
