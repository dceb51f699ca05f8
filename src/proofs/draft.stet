// Terms and lemmas that are only needed inside the proofs about a draft.
part of draft

spec fn step_count(sections: [Section], partner: Partner) -> Int {
  claim result >= 0

  if partner is :lead {
    sections.sum(each => each.sizes.lead)
  } else {
    sections.sum(each => each.sizes.follow)
  }
}

// Whether `steps` has that partner's part of `use` where `sections[at]` says.
spec fn is_laid_out(
  sections: [Section],
  at: Int,
  partner: Partner,
  steps: [PhraseStep],
  use: Use,
) -> Bool {
  if not 0 <= at < sections.size { return false }
  (first, part) = (step_count(sections[..at], partner), use.phrase.parts.of(partner))
  sections[at].phrase_id == use.phrase_id
    and sections[at].is_mirrored == use.is_mirrored
    and sections[at].sizes.of(partner) == part.size
    and first + part.size <= steps.size
    and every i, step in part {
      steps[first + i].id == step.id
        and steps[first + i].move == if use.is_mirrored { step.move.mirrored() } else { step.move }
    }
}

// Where the sections that a splice adds begin.
proof fn offset_inside(
  before: Draft,
  after: Draft,
  start: Int,
  end: Int,
  added: [Section],
  at: Int,
  partner: Partner,
) {
  require 0 <= start <= end <= before.sections.size and 0 <= at <= added.size
  require after.sections == before.sections[..start] + added + before.sections[end..]
  claim after.steps_before(start + at, partner)
    == before.steps_before(start, partner) + step_count(added[..at], partner)
}

// A section that's laid out in `wanted` is still there once `wanted` is in the track.
proof fn new_section_shows(
  before: Draft,
  after: Draft,
  start: Int,
  end: Int,
  added: [Section],
  at: Int,
  partner: Partner,
  wanted: [PhraseStep],
  use: Use,
) {
  require 0 <= start <= end <= before.sections.size and is_laid_out(added, at, partner, wanted, use)
  require after.sections == before.sections[..start] + added + before.sections[end..]

  spec first = before.steps_before(start, partner)
  spec steps = after.tracks.of(partner).steps

  require first + wanted.size <= steps.size
  require every i, step in wanted {
    steps[first + i].move == step.move and steps[first + i].source == step.id
  }

  claim is_skated_as(
    after.passage(start + at, start + at + 1, partner),
    use.phrase.parts.of(partner),
    use.is_mirrored,
  )

  offset_inside(before, after, start, end, added, at, partner)
}

proof fn offsets_grow(draft: Draft, start: Int, end: Int, partner: Partner) {
  require 0 <= start <= end <= draft.sections.size
  claim draft.steps_before(end, partner)
    == draft.steps_before(start, partner) + step_count(draft.sections[start..end], partner)
}

// The two drafts begin with the same `count` sections.
proof fn earlier_section_stays(before: Draft, after: Draft, count: Int, at: Int, partner: Partner) {
  require 0 <= at < count <= min(before.sections.size, after.sections.size)
  require after.sections[..count] == before.sections[..count]

  spec next = before.steps_before(count, partner)

  require next <= after.tracks.of(partner).steps.size
  require after.tracks.of(partner).steps[..next] == before.tracks.of(partner).steps[..next]

  claim after.section(at, partner) == before.section(at, partner)
}

// The sections from `was` on in one draft are those from `now` on in the other.
proof fn later_section_stays(
  before: Draft,
  after: Draft,
  was: Int,
  now: Int,
  at: Int,
  partner: Partner,
) {
  require 0 <= was <= at < before.sections.size and 0 <= now <= after.sections.size
  require after.sections[now..] == before.sections[was..]

  spec tail = before.tracks.of(partner).steps[before.steps_before(was, partner)..]
  spec steps = after.tracks.of(partner).steps

  require tail.size <= steps.size and steps[steps.size - tail.size..] == tail

  claim after.section(at - was + now, partner) == before.section(at, partner)

  offsets_grow(before, was, before.sections.size, partner)
  offsets_grow(after, now, after.sections.size, partner)
  offsets_grow(before, was, at, partner)
  offsets_grow(after, now, at - was + now, partner)
}

// Whether each step of `sections` has a home with its section's origin.
spec fn are_homes_in(
  homes: [Home],
  sections: [Section],
  origins: [Int?],
  partner: Partner,
) -> Bool {
  origins.size == sections.size
    and homes.size == step_count(sections, partner)
    and every at in 0..sections.size {
      every i in 0..homes.size {
        if is_step_of(sections, at, i, partner) { homes[i].origin == origins[at] }
      }
    }
}

// Whether that partner's step at position `i` is in the section at `at`.
spec fn is_step_of(sections: [Section], at: Int, i: Int, partner: Partner) -> Bool {
  0 <= at < sections.size
    and step_count(sections[..at], partner) <= i < step_count(sections[..at + 1], partner)
}

// The section that has that partner's step at position `i`.
spec fn section_of(sections: [Section], i: Int, partner: Partner) -> Int {
  claim if 0 <= i < step_count(sections, partner) { is_step_of(sections, result, i, partner) }

  if sections.size == 0 { return 0 }
  last = sections.size - 1
  if i < step_count(sections[..last], partner) {
    section_of(sections[..last], i, partner)
  } else {
    last
  }
}

// The same as `are_homes_in`, but in terms of the steps of a draft's sections `start..end`.
spec fn Draft.has_homes(
  self,
  start: Int,
  end: Int,
  origins: [Int?],
  homes: [Home],
  partner: Partner,
) -> Bool {
  steps = @passage(start, end, partner)
  origins.size == end - start
    and homes.size == steps.size
    and (every i, step in steps {
      any at in 0..origins.size {
        @section(start + at, partner).has(step) and homes[i].origin == origins[at]
      }
    })
    and every at in 0..origins.size {
      every step in @section(start + at, partner) {
        any i in 0..steps.size { steps[i] == step and homes[i].origin == origins[at] }
      }
    }
}

proof fn step_in_section(draft: Draft, start: Int, end: Int, at: Int, i: Int, partner: Partner) {
  require 0 <= start <= end <= draft.sections.size
  require is_step_of(draft.sections[start..end], at, i, partner)
  claim 0 <= i < draft.passage(start, end, partner).size
    and draft.section(start + at, partner).has(draft.passage(start, end, partner)[i])

  offsets_grow(draft, start, start + at, partner)
}

proof fn step_in_passage(draft: Draft, start: Int, end: Int, at: Int, k: Int, partner: Partner) {
  require 0 <= start <= start + at < end <= draft.sections.size
  require 0 <= k < draft.section(start + at, partner).size

  spec i = step_count(draft.sections[start..end][..at], partner) + k
  claim is_step_of(draft.sections[start..end], at, i, partner)
    and 0 <= i < draft.passage(start, end, partner).size
    and draft.passage(start, end, partner)[i] == draft.section(start + at, partner)[k]
}

proof fn homes_by_section(
  draft: Draft,
  start: Int,
  end: Int,
  origins: [Int?],
  homes: [Home],
  partner: Partner,
) {
  require 0 <= start <= end <= draft.sections.size
  require are_homes_in(homes, draft.sections[start..end], origins, partner)
  claim draft.has_homes(start, end, origins, homes, partner)

  spec steps = draft.passage(start, end, partner)
  offsets_grow(draft, start, end, partner)
  prove every i, step in steps {
    any at in 0..origins.size {
      draft.section(start + at, partner).has(step) and homes[i].origin == origins[at]
    }
  } by {
    step_in_section(
      draft,
      start,
      end,
      section_of(draft.sections[start..end], i, partner),
      i,
      partner,
    )
  }

  prove every at in 0..origins.size {
    every k, step in draft.section(start + at, partner) {
      any i in 0..steps.size { steps[i] == step and homes[i].origin == origins[at] }
    }
  } by {
    step_in_passage(draft, start, end, at, k, partner)
  }
}

// Whether each section from `start` on has its own number if it's the origin of one of `uses`, and
// else none.
spec fn are_origins_in(origins: [Int?], start: Int, uses: [Use]) -> Bool {
  every at, each in origins {
    match each {
      some(origin) => origin == start + at and is_origin(start + at, uses)
      none => not is_origin(start + at, uses)
    }
  }
}

proof fn repeat_is_outside_origins(
  draft: Draft,
  start: Int,
  end: Int,
  uses: [Use],
  origins: [Int?],
  homes: [Home],
  partner: Partner,
) {
  require 0 <= start <= end <= draft.sections.size
  require are_origins_in(origins, start, uses)
    and draft.has_homes(start, end, origins, homes, partner)
  claim if track.has_repeat(draft.passage(start, end, partner), homes) {
    draft.repeats_a_step(start, end, uses, partner)
  }
}

// Whether these are the steps that `uses` put in at `start`, each in a home with its use's
// origin.
spec fn Draft.has_homes_of(self, start: Int, uses: [Use], homes: [Home], partner: Partner) -> Bool {
  steps = @passage(start, start + uses.size, partner)
  homes.size == steps.size
    and (every i, step in steps {
      any at, use in uses {
        homes[i].origin == use.origin
          and use.has_step(step, partner)
          and @section(start + at, partner).has(step)
      }
    })
    and every at, use in uses {
      (every step in @section(start + at, partner) {
        any i in 0..steps.size { steps[i] == step and homes[i].origin == use.origin }
      })
        and every own in use.phrase.parts.of(partner) {
          @section(start + at, partner).any(step => step.source == own.id)
        }
    }
}

proof fn homes_by_use(
  draft: Draft,
  start: Int,
  uses: [Use],
  origins: [Int?],
  homes: [Home],
  partner: Partner,
) {
  require origins.size == uses.size and every at, use in uses { origins[at] == use.origin }
  require every at, use in uses { draft.has_use(start + at, use) }
  require draft.has_homes(start, start + uses.size, origins, homes, partner)
  claim draft.has_homes_of(start, uses, homes, partner)
}

// What's known of one partner's steps once `uses` have replaced the sections `start..end`.
spec fn is_splice(
  before: Draft,
  after: Draft,
  start: Int,
  end: Int,
  uses: [Use],
  origins: [Int?],
  homes: Homes,
  partner: Partner,
) -> Bool {
  has_valid_origins(uses, start, end)
    and are_origins_in(origins, start, uses)
    and before.has_homes(start, end, origins, homes.before, partner)
    and after.has_homes_of(start, uses, homes.after, partner)
    and after.tracks.of(partner).passes_on(
      before.tracks.of(partner),
      before.passage(start, end, partner),
      after.passage(start, start + uses.size, partner),
      homes,
    )
}

proof fn use_inherits_its_origin(
  before: Draft,
  after: Draft,
  start: Int,
  end: Int,
  uses: [Use],
  origins: [Int?],
  homes: Homes,
  partner: Partner,
  at: Int,
) {
  require is_splice(before, after, start, end, uses, origins, homes, partner)
    and 0 <= at < uses.size
  claim if uses[at].origin is some(origin) {
    after.inherits(start + at, before, origin, uses[at], partner)
  }

  if uses[at].origin is some(origin) {
    prove origins[origin - start] == origin
    prove every other in 0..uses.size {
      if uses[other].origin == origin { other == at }
    }
  }
}

proof fn other_section_is_shared_out(
  before: Draft,
  after: Draft,
  start: Int,
  end: Int,
  uses: [Use],
  origins: [Int?],
  homes: Homes,
  partner: Partner,
  section: Int,
) {
  require is_splice(before, after, start, end, uses, origins, homes, partner)
    and start <= section < end
  require not is_origin(section, uses)
  claim after.shares_out(start, before, section, uses, partner)

  prove origins[section - start] is none
}

// Takes what a track says about its steps' homes, and says it about the sections that have them.
proof fn ids_follow_origins(
  before: Draft,
  after: Draft,
  start: Int,
  end: Int,
  uses: [Use],
  old_origins: [Int?],
  new_origins: [Int?],
  homes: Homes,
  partner: Partner,
) {
  spec next = start + uses.size

  require 0 <= start and next <= after.sections.size
  require has_valid_origins(uses, start, end) and are_origins_in(old_origins, start, uses)
  require new_origins.size == uses.size
  require every at, use in uses { new_origins[at] == use.origin }
  require every at, use in uses { after.has_use(start + at, use) }
  require before.has_homes(start, end, old_origins, homes.before, partner)
  require are_homes_in(homes.after, after.sections[start..next], new_origins, partner)
  require after.tracks.of(partner).passes_on(
    before.tracks.of(partner),
    before.passage(start, end, partner),
    after.passage(start, next, partner),
    homes,
  )

  claim every at, use in uses {
    if use.origin is some(origin) { after.inherits(start + at, before, origin, use, partner) }
  } by {
    homes_by_section(after, start, next, new_origins, homes.after, partner)
    homes_by_use(after, start, uses, new_origins, homes.after, partner)
    use_inherits_its_origin(before, after, start, end, uses, old_origins, homes, partner, at)
  }

  claim every section in start..end {
    if not is_origin(section, uses) { after.shares_out(start, before, section, uses, partner) }
  } by {
    homes_by_section(after, start, next, new_origins, homes.after, partner)
    homes_by_use(after, start, uses, new_origins, homes.after, partner)
    other_section_is_shared_out(
      before, after, start, end, uses, old_origins, homes, partner, section,
    )
  }
}
