// Terms and lemmas that are only needed inside the proofs about a draft.
part of draft

spec fn step_count(sections: [Section], partner: Partner) -> Int {
  claim result >= 0

  if partner is :lead {
    sections.sum(each => each.sizes.lead)
  } else {
    sections.sum(each => each.sizes.follow)
  }
}

// Whether `steps` has that partner's part of `use` where `sections[at]` says.
spec fn is_laid_out(
  sections: [Section],
  at: Int,
  partner: Partner,
  steps: [PhraseStep],
  use: Use,
) -> Bool {
  if not 0 <= at < sections.size { return false }
  (first, part) = (step_count(sections[..at], partner), use.phrase.parts.of(partner))
  sections[at].phrase_id == use.phrase_id
    and sections[at].is_mirrored == use.is_mirrored
    and sections[at].sizes.of(partner) == part.size
    and first + part.size <= steps.size
    and every i, step in part {
      steps[first + i].id == step.id
        and steps[first + i].move == if use.is_mirrored { step.move.mirrored() } else { step.move }
    }
}

// Where the sections that a splice adds begin.
proof fn offset_inside(
  before: Draft,
  after: Draft,
  from: Int,
  to: Int,
  added: [Section],
  at: Int,
  partner: Partner,
) {
  require 0 <= from <= to <= before.sections.size and 0 <= at <= added.size
  require after.sections == before.sections[..from] + added + before.sections[to..]
  claim after.steps_before(from + at, partner)
    == before.steps_before(from, partner) + step_count(added[..at], partner)

  prove after.sections[..from + at] == before.sections[..from] + added[..at]
}

// A section that's laid out in `wanted` is still there once `wanted` is in the track.
proof fn new_section_shows(
  before: Draft,
  after: Draft,
  from: Int,
  to: Int,
  added: [Section],
  at: Int,
  partner: Partner,
  wanted: [PhraseStep],
  use: Use,
) {
  require 0 <= from <= to <= before.sections.size and is_laid_out(added, at, partner, wanted, use)
  require after.sections == before.sections[..from] + added + before.sections[to..]

  spec first = before.steps_before(from, partner)
  spec steps = after.tracks.of(partner).steps

  require first + wanted.size <= steps.size
  require every i, step in wanted {
    steps[first + i].move == step.move and steps[first + i].source == step.id
  }

  claim is_skated_as(
    after.passage(from + at, from + at + 1, partner),
    use.phrase.parts.of(partner),
    use.is_mirrored,
  )

  offset_inside(before, after, from, to, added, at, partner)
  offset_inside(before, after, from, to, added, at + 1, partner)
  prove step_count(added[..at + 1], partner)
    == step_count(added[..at], partner) + added[at].sizes.of(partner)
}
