// A program as its coach is working on it. Its steps needn't connect yet.
import json { Json }
import ./accents { Accents }
import ./moves { Stances }
import ./pair { Pair, Partner, each_partner }
import ./pairing { Home }
import ./phrase { Phrase, PhraseStep, PhraseStepId }
import ./timing { MusicBeats }
import ./track { Homes, Step, Track }

part proofs/draft

pub const max_sections = 200
pub const max_steps = 1000  // For each partner.

// One use of a phrase. `sizes` says how many steps it gives each partner.
pub data Section is Json { phrase_id: Int, is_mirrored: Bool, sizes: Pair<u8> }

pub type Draft {
  pub readonly sections: List<Section>,
  pub readonly tracks: Pair<Track>,
  pub accents: Accents = [],
  pub music_beats: MusicBeats? = none,
}
  claim @sections.sum(section => section.sizes.lead) == @tracks.lead.steps.size
  claim @sections.sum(section => section.sizes.follow) == @tracks.follow.steps.size

pub Draft is Json { is_saved = true }

pub fn Draft.new() -> Draft {
  Draft { sections: [], tracks: Pair { lead: Track(), follow: Track() } }
}

// How many steps that partner skates in the first `count` sections.
pub spec fn Draft.steps_before(self, count: Int, partner: Partner) -> Int {
  claim 0 <= result <= @tracks.of(partner).steps.size

  if not 0 <= count <= @sections.size { return 0 }
  if partner is :lead {
    @sections[..count].sum(each => each.sizes.lead)
  } else {
    @sections[..count].sum(each => each.sizes.follow)
  }
}

// That partner's steps in the sections `start..end`.
pub spec fn Draft.passage(self, start: Int, end: Int, partner: Partner) -> [Step] {
  (first, next) = (@steps_before(start, partner), @steps_before(end, partner))
  if first > next { return [] }
  @tracks.of(partner).steps[first..next]
}

spec fn Draft.section(self, at: Int, partner: Partner) -> [Step] { @passage(at, at + 1, partner) }

// Whether feedback on any step of `earlier` can only be on that same step here, or be set aside.
pub spec fn Draft.keeps_ids_of(self, earlier: Draft) -> Bool {
  @tracks.lead.keeps_ids_of(earlier.tracks.lead)
    and @tracks.follow.keeps_ids_of(earlier.tracks.follow)
}

// Returns the position in that partner's track at which a section starts.
pub fn Draft.start_of(self, section: Size, partner: Partner) -> Size {
  claim result == @steps_before(section, partner)

  match partner {
    :lead => @sections[..section].sum(each => each.sizes.lead)
    :follow => @sections[..section].sum(each => each.sizes.follow)
  }
}

pub fn Draft.steps_in(self, section: Size, partner: Partner) -> [Step] {
  claim result == @section(section, partner)

  @tracks.of(partner).steps[@start_of(section, partner)..@start_of(section + 1, partner)]
}

// How the partners end the section before this one.
pub fn Draft.stances_before(self, section: Size) -> Stances {
  each_partner(who => @tracks.of(who).steps[@start_of(section, who) - 1].move.end)
}

// How the partners start this section.
pub fn Draft.stances_at(self, section: Size) -> Stances {
  each_partner(who => @tracks.of(who).steps[@start_of(section, who)].move.start)
}

// A phrase as it is in the library, and which way round to skate it. Its `origin` is the section
// that it was, if the splice says so, by that section's number before the splice. A request calls
// that `from`.
pub data Use { phrase_id: Int, is_mirrored: Bool, phrase: Phrase, origin: Int? = none }

// Whether these are the steps of `part`, in order and the right way round.
spec fn is_skated_as(steps: [Step], part: [PhraseStep], is_mirrored: Bool) -> Bool {
  steps.size == part.size and every at, step in part {
    steps[at].source == step.id
      and steps[at].move == if is_mirrored { step.move.mirrored() } else { step.move }
  }
}

// Whether the section at `at` is this use of a phrase, for both partners.
spec fn Draft.has_use(self, at: Int, use: Use) -> Bool {
  0 <= at < @sections.size
    and @sections[at].phrase_id == use.phrase_id
    and @sections[at].is_mirrored == use.is_mirrored
    and is_skated_as(@section(at, :lead), use.phrase.parts.lead, use.is_mirrored)
    and is_skated_as(@section(at, :follow), use.phrase.parts.follow, use.is_mirrored)
}

spec fn begins_and_ends_with(steps: [Step], head: [Step], tail: [Step]) -> Bool {
  head.size + tail.size <= steps.size
    and steps[..head.size] == head
    and steps[steps.size - tail.size..] == tail
}

// Some uses of phrases, one after another.
data Layout { sections: List<Section>, lead: List<PhraseStep>, follow: List<PhraseStep> }

fn lay_out(uses: [Use]) -> Layout {
  claim result.sections.size == uses.size
  claim step_count(result.sections, :lead) == result.lead.size
  claim step_count(result.sections, :follow) == result.follow.size
  claim every at, use in uses { is_laid_out(result.sections, at, :lead, result.lead, use) }
  claim every at, use in uses {
    is_laid_out(result.sections, at, :follow, result.follow, use)
  }

  claim every id: PhraseStepId {
    result.lead.any(step => step.id == id)
      == uses.any(use => use.phrase.parts.lead.any(step => step.id == id))
  }

  claim every id: PhraseStepId {
    result.follow.any(step => step.id == id)
      == uses.any(use => use.phrase.parts.follow.any(step => step.id == id))
  }

  var sections = List<Section>(), lead = List<PhraseStep>(), follow = List<PhraseStep>()
  for done, use in uses {
    invariant sections.size == done
    invariant sections.sum(section => section.sizes.lead) == lead.size
    invariant sections.sum(section => section.sizes.follow) == follow.size
    invariant every at in 0..done { is_laid_out(sections, at, :lead, lead, uses[at]) }
    invariant every at in 0..done { is_laid_out(sections, at, :follow, follow, uses[at]) }
    invariant every id: PhraseStepId {
      lead.any(step => step.id == id)
        == uses[..done].any(each => each.phrase.parts.lead.any(step => step.id == id))
    }

    invariant every id: PhraseStepId {
      follow.any(step => step.id == id)
        == uses[..done].any(each => each.phrase.parts.follow.any(step => step.id == id))
    }

    parts = use.phrase.mirrored_if(use.is_mirrored).parts
    sizes = Pair { lead: u8(parts.lead.size), follow: u8(parts.follow.size) }
    sections.push(Section { phrase_id: use.phrase_id, is_mirrored: use.is_mirrored, sizes })
    lead.extend(parts.lead)
    follow.extend(parts.follow)
  }

  Layout { sections, lead, follow }
}

// Returns the home of each of that partner's steps in these sections, given each section's origin.
fn homes_in(sections: [Section], origins: [Int?], partner: Partner) -> List<Home> {
  require origins.size == sections.size
  claim are_homes_in(result, sections, origins, partner)

  var homes = List<Home>()
  for at, Section { phrase_id, is_mirrored, sizes } in sections {
    invariant are_homes_in(homes, sections[..at], origins[..at], partner)

    homes.grow_by(sizes.of(partner), Home { phrase_id, is_mirrored, origin: origins[at] })
  }

  homes
}

// The use at `at` has an origin that's outside the passage, or that an earlier one has.
pub data BadOrigin { at: Int }

spec fn has_valid_origins(uses: [Use], start: Int, end: Int) -> Bool {
  every at, use in uses {
    if use.origin is some(origin) {
      start <= origin < end and every earlier in 0..at { uses[earlier].origin != origin }
    }
  }
}

fn check_origins(uses: [Use], start: Size, end: Size) {
  claim succeeds == has_valid_origins(uses, start, end)

  for at, use in uses {
    origin = use.origin else continue
    if not start <= origin < end or uses[..at].any(earlier => earlier.origin == origin) {
      fail BadOrigin { at }
    }
  }
}

spec fn has_id(steps: [Step], id: Int) -> Bool { steps.any(step => step.id == id) }

spec fn Use.has_step(self, was: Step, partner: Partner) -> Bool {
  @phrase.parts.of(partner).any(step => step.id == was.source)
}

spec fn is_origin(section: Int, uses: [Use]) -> Bool {
  uses.any(use => use.origin is some(origin) and origin == section)
}

// Whether the steps of `before`'s section `origin` keep their ids in the section at `at` if `use`
// has them, and are otherwise removed. The other steps at `at` are new.
spec fn Draft.inherits(
  self,
  at: Int,
  before: Draft,
  origin: Int,
  use: Use,
  partner: Partner,
) -> Bool {
  (then, now) = (before.section(origin, partner), @section(at, partner))
  (every step in now {
    has_id(then, step.id) or step.id >= before.tracks.of(partner).next_id
  })
    and every was in then {
      if use.has_step(was, partner) {
        has_id(now, was.id)
      } else {
        not has_id(@tracks.of(partner).steps, was.id)
      }
    }
}

// Whether the steps of `before`'s `section` keep their ids among the `uses` that begin at `start`
// if one with no origin has them, and are otherwise removed.
spec fn Draft.shares_out(
  self,
  start: Int,
  before: Draft,
  section: Int,
  uses: [Use],
  partner: Partner,
) -> Bool {
  every was in before.section(section, partner) {
    if uses.any(use => use.origin is none and use.has_step(was, partner)) {
      has_id(@passage(start, start + uses.size, partner), was.id)
    } else {
      not has_id(@tracks.of(partner).steps, was.id)
    }
  }
}

// Whether a step is in `start..end` twice, within one section or in two that aren't origins.
spec fn Draft.repeats_a_step(self, start: Int, end: Int, uses: [Use], partner: Partner) -> Bool {
  any one in start..end {
    any other in start..end {
      (one == other or not (is_origin(one, uses) or is_origin(other, uses)))
        and share_a_step(@section(one, partner), @section(other, partner))
    }
  }
}

spec fn share_a_step(steps: [Step], others: [Step]) -> Bool {
  steps.any(step => others.any(other => step.source == other.source and step.id != other.id))
}

// Returns this draft with `uses` in place of the sections in `start..end`.
pub fn Draft.spliced(self, start: Size, end: Size, uses: [Use]) -> Draft {
  require start <= end <= @sections.size

  claim if succeeds {
    result.accents == @accents and result.music_beats == @music_beats
  }

  // Neither partner's steps change outside the passage.
  claim if succeeds {
    every partner: Partner {
      begins_and_ends_with(
        result.tracks.of(partner).steps,
        @tracks.of(partner).steps[..@steps_before(start, partner)],
        @tracks.of(partner).steps[@steps_before(end, partner)..],
      )
    }
  }

  // The passage is what was asked for, and the other sections are as they were.
  claim if succeeds {
    result.sections.size == @sections.size - (end - start) + uses.size
      and result.sections[..start] == @sections[..start]
      and result.sections[start + uses.size..] == @sections[end..]
  }

  claim if succeeds {
    every at, use in uses { result.has_use(start + at, use) }
  }

  claim if succeeds {
    every partner: Partner {
      (every at in 0..start { result.section(at, partner) == @section(at, partner) })
        and every at in end..@sections.size {
          result.section(at - end + start + uses.size, partner) == @section(at, partner)
        }
    }
  }

  // If a phrase says which section it was, that section's feedback goes there or loses its step.
  claim if succeeds {
    every partner: Partner {
      every at, use in uses {
        if use.origin is some(origin) { result.inherits(start + at, self, origin, use, partner) }
      }
    }
  }

  // Any other step of the passage keeps its id, and so its feedback, exactly when one of the other
  // new phrases has it too.
  claim if succeeds {
    every partner: Partner {
      every section in start..end {
        if not is_origin(section, uses) { result.shares_out(start, self, section, uses, partner) }
      }
    }
  }

  // Feedback never lands on another step.
  claim if succeeds { result.keeps_ids_of(self) }

  claim (fails BadOrigin) == not has_valid_origins(uses, start, end)

  // Otherwise it's only refused if a partner skates a step twice in the sections that aren't
  // origins. No phrase has a step twice, but that isn't known here.
  claim if fails and has_valid_origins(uses, start, end) {
    any partner: Partner { @repeats_a_step(start, end, uses, partner) }
  }

  check_origins(uses, start, end)
  Layout { sections: new_sections, lead, follow } = lay_out(uses)
  spec added = new_sections
  new_origins = uses.map(use => use.origin)
  old_origins = List.filled_by(end - start, at => {
    if new_origins.has(start + at) { some(start + at) } else { none }
  })

  homes = each_partner(who => Homes {
    before: homes_in(@sections[start..end], old_origins, who),
    after: homes_in(new_sections, new_origins, who),
  })

  proof homes_by_section(self, start, end, old_origins, homes.lead.before, :lead)
  proof homes_by_section(self, start, end, old_origins, homes.follow.before, :follow)
  proof repeat_is_outside_origins(self, start, end, uses, old_origins, homes.lead.before, :lead)
  proof repeat_is_outside_origins(self, start, end, uses, old_origins, homes.follow.before, :follow)

  spliced = Draft {
    sections: @sections[..start] + new_sections + @sections[end..],
    tracks: Pair {
      lead: @tracks.lead.replaced(@start_of(start, :lead), @start_of(end, :lead), lead, homes.lead),
      follow: @tracks.follow.replaced(
        @start_of(start, :follow),
        @start_of(end, :follow),
        follow,
        homes.follow,
      ),
    },
    accents: copy @accents,
    music_beats: @music_beats,
  }

  prove every at, use in uses { spliced.has_use(start + at, use) } by {
    new_section_shows(self, spliced, start, end, added, at, :lead, lead, use)
    new_section_shows(self, spliced, start, end, added, at, :follow, follow, use)
  }

  prove every partner: Partner {
    every at in 0..start { spliced.section(at, partner) == @section(at, partner) }
  } by {
    earlier_section_stays(self, spliced, start, at, partner)
  }

  prove every partner: Partner {
    every at in end..@sections.size {
      spliced.section(at - end + start + uses.size, partner) == @section(at, partner)
    }
  } by {
    later_section_stays(self, spliced, end, start + uses.size, at, partner)
  }

  proof offset_inside(self, spliced, start, end, added, 0, :lead)
  proof offset_inside(self, spliced, start, end, added, 0, :follow)
  proof offset_inside(self, spliced, start, end, added, added.size, :lead)
  proof offset_inside(self, spliced, start, end, added, added.size, :follow)
  prove spliced.sections[start..start + uses.size] == added
  proof ids_follow_origins(
    self, spliced, start, end, uses, old_origins, new_origins, homes.lead, :lead,
  )
  proof ids_follow_origins(
    self, spliced, start, end, uses, old_origins, new_origins, homes.follow, :follow,
  )
  spliced
}

// Whether the section at `at` is as it was in `before`.
spec fn Draft.is_untouched(self, at: Int, before: Draft) -> Bool {
  0 <= at < min(@sections.size, before.sections.size)
    and @sections[at] == before.sections[at]
    and @section(at, :lead) == before.section(at, :lead)
    and @section(at, :follow) == before.section(at, :follow)
}

// Whether each of the steps in `was` that `part` still has is in `now`, by its id.
spec fn carries_over(now: [Step], was: [Step], part: [PhraseStep]) -> Bool {
  every each in was {
    if part.any(step => step.id == each.source) { now.any(step => step.id == each.id) }
  }
}

// Whether the section at `at` is what it was in `before`, but with the steps of `edited`.
spec fn Draft.is_updated(self, at: Int, before: Draft, edited: Phrase) -> Bool {
  0 <= at < min(@sections.size, before.sections.size)
    and @sections[at].phrase_id == before.sections[at].phrase_id
    and @sections[at].is_mirrored == before.sections[at].is_mirrored
    and is_skated_as(@section(at, :lead), edited.parts.lead, @sections[at].is_mirrored)
    and is_skated_as(@section(at, :follow), edited.parts.follow, @sections[at].is_mirrored)
    and carries_over(@section(at, :lead), before.section(at, :lead), edited.parts.lead)
    and carries_over(@section(at, :follow), before.section(at, :follow), edited.parts.follow)
}

// Returns this draft with the new steps of a phrase wherever it's used.
pub fn Draft.with_phrase(self, phrase_id: Int, edited: Phrase) -> Draft {
  claim result.sections.size == @sections.size and result.accents == @accents
  claim result.music_beats == @music_beats

  // Each use of the phrase gets its new steps, and keeps the feedback on those that stay. No other
  // section changes.
  claim every at, section in @sections {
    if section.phrase_id == phrase_id {
      result.is_updated(at, self, edited)
    } else {
      result.is_untouched(at, self)
    }
  }

  // Feedback never lands on another step.
  claim result.keeps_ids_of(self)

  var draft = self
  for at, section in @sections {
    invariant every i in 0..@sections.size {
      if i < at and @sections[i].phrase_id == phrase_id {
        draft.is_updated(i, self, edited)
      } else {
        draft.is_untouched(i, self)
      }
    }

    if section.phrase_id != phrase_id { continue }
    use = Use { phrase_id, is_mirrored: section.is_mirrored, phrase: edited }
    draft = draft.spliced(at, at + 1, [use]) catch _ { panic("no phrase has a step twice") }
  }

  draft
}

pub fn Draft.is_too_long(self) -> Bool {
  @sections.size > max_sections
    or max(@tracks.lead.steps.size, @tracks.follow.steps.size) > max_steps
}
