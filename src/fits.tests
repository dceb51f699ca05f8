// Compares the search with a plain model, which splices in every run of links and looks at the
// result.
import random
import ./accents { Accent }
import ./moves { Move }
import ./phrase { Phrase }
import ./samples { phrase_of }

data Entry { phrase: Phrase, is_link: Bool }

// A phrase's id is its position in the library.
data Question { library: List<Entry>, draft: Draft, wanted: Wanted }

fn use_of(library: [Entry], phrase_id: Int, is_mirrored: Bool = false) -> Use {
  Use { phrase_id, is_mirrored, phrase: library[phrase_id].phrase }
}

fn Question.ask(self) -> Fitting {
  var links = List<Link>()
  for id, entry in @library {
    if entry.is_link { links.append(seams.both_ways(id, "link", entry.phrase)) }
  }

  find(@draft, @draft.spliced(@wanted.start, @wanted.end, @wanted.uses), @wanted, links)
}

// ## The model

fn moves_in(draft: Draft, start: Int, end: Int, who: Partner) -> List<Move> {
  offset = draft.sections[..start].sum(section => Int(section.sizes.of(who)))
  size = draft.sections[start..end].sum(section => Int(section.sizes.of(who)))
  draft.tracks.of(who).steps[offset..offset + size].map(step => step.move)
}

fn beats_in(draft: Draft, start: Int, end: Int, who: Partner) -> Beats {
  moves_in(draft, start, end, who).sum(move => move.beats)
}

// How long the new passage has to be.
fn Question.length(self, who: Partner) -> Beats {
  earlier = beats_in(@draft, 0, @wanted.start, who)
  match (@wanted.resume_on, @draft.music_beats) {
    (some(beat), _) => beat - 1 - earlier
    (none, some(music)) if @wanted.end == @draft.sections.size => music - earlier
    else => beats_in(@draft, @wanted.start, @wanted.end, who)
  }
}

fn is_lost(accent: Accent, draft: Draft) -> Bool {
  var beat: Beats = 1
  for step in draft.tracks.of(accent.partner).steps {
    if step.id == accent.step_id { return beat != accent.beat }
    beat += step.move.beats
  }

  true
}

fn Question.judge(self, uses: [Use], links_before: Int) -> Fit? {
  after = @draft.spliced(@wanted.start, @wanted.end, uses) catch _ { return none }
  if after.sections.size > 200 { return none }
  (start, end) = (@wanted.start, @wanted.start + uses.size)
  for who in Partner.all {
    if after.tracks.of(who).steps.size > 1000 { return none }
    joined = moves_in(after, max(start - 1, 0), min(end + 1, after.sections.size), who)
    for at in 1..joined.size {
      if joined[at - 1].end != joined[at].start { return none }
    }

    if beats_in(after, start, end, who) != @length(who) { return none }
    if @wanted.start_on is some(beat)
        and 1 + beats_in(after, 0, start + links_before, who) != beat {
      return none
    }
  }

  lost_accents = @draft.accents.count(accent => is_lost(accent, after))
  Fit { uses: copy uses, links_before, lost_accents }
}

fn Question.first_fits(self) -> List<Fit> {
  var links = List<Use>()
  for id, Entry { phrase, is_link } in @library {
    if is_link { links.push(use_of(@library, id)) }
    if is_link and phrase.mirrored() != phrase { links.push(use_of(@library, id, true)) }
  }

  var fits = List<Fit>(), all_runs: List<List<Use>> = [[]]
  for size in 0..=3 {
    if size > 0 {
      all_runs = all_runs.flat_map(run => links.map(link => run + [link]))
    }

    for before in 0..=size {
      for run in all_runs {
        fit = @judge(run[..before] + @wanted.uses + run[before..], before) else continue
        if fits.all(earlier => earlier.uses != fit.uses) { fits.push(fit) }
        if fits.size == 5 { return fits }
      }
    }
  }

  fits
}

// Returns how many fits there are.
fn Question.compare(self) -> Int {
  answer = @ask()
  expect answer.fits == @first_fits()
  for who in Partner.all {
    inserted = @wanted.uses.sum(use => use.phrase.parts.of(who).sum(step => step.move.beats))
    expect answer.beats_to_fill.of(who) == @length(who) - inserted
  }

  answer.fits.size
}

// ## Drawn questions

fn pick<T: Copy>(edit rng: random.Rng, choices: [T]) -> T { choices[rng.below(choices.size)] }

// There are few stances and lengths, so that phrases often fit. The follow mostly matches the lead.
// The longer steps have a side in their name, which may be all that a mirror changes.
fn drawn_phrase(edit rng: random.Rng, first_id: Int, feet: [Str]) -> Phrase {
  (start, end, beats) = (pick(edit rng, feet), pick(edit rng, feet), 1 + rng.below(2))
  lead = "{start}>{end}:{beats}:{if beats == 2 { "left" } else { "stroke" }}"
  follow = match rng.below(8) {
    0 => "{start}>{pick(edit rng, feet)}:{beats}"
    1 => "{start}>{end}:{3 - beats}"
    2 | 3 => "{start}>B:0.5 B>{end}:{beats - 1}.5"
    else => copy lead
  }

  if rng.below(2) == 0 {
    phrase_of(first_id, lead, follow)
  } else {
    phrase_of(first_id, follow, lead)
  }
}

fn drawn_library(edit rng: random.Rng) -> List<Entry> {
  feet = ["B", "L", "R"][rng.below(2)..1 + rng.below(2) + 1]
  var library = List<Entry>()
  for id in 0..5 {
    var phrase = drawn_phrase(edit rng, 100 * id, feet)

    // It may be a copy, in which one partner's steps may have been rewritten.
    if id > 0 and rng.below(4) == 0 {
      original = library[rng.below(id)].phrase.mirrored_if(rng.below(2) == 0)
      if rng.below(3) > 0 { phrase.parts.lead = original.parts.lead }
      if rng.below(3) > 0 { phrase.parts.follow = original.parts.follow }
    }

    library.push(Entry { phrase, is_link: id < 3 or (id == 3 and rng.below(2) == 0) })
  }

  library
}

fn drawn_uses(edit rng: random.Rng, library: [Entry], count: Int) -> List<Use> {
  List.filled_by(count, _ => use_of(library, rng.below(library.size), rng.below(4) == 0))
}

// Returns none if the splice is refused even without links.
fn drawn_question(edit rng: random.Rng) -> Question? {
  library = drawn_library(edit rng)
  var draft = Draft().spliced(0, 0, drawn_uses(edit rng, library, rng.below(7)))
  if rng.below(3) == 0 { draft.music_beats = Beats(1 + rng.below(10)) }
  draft.accents = List.filled_by(rng.below(4), _ => Accent {
    name: "cymbal",
    beat: Beats(1 + rng.below(5)),
    partner: pick(edit rng, Partner.all),
    step_id: 1 + rng.below(4),
  })

  start = rng.below(min(draft.sections.size, 2) + 1)
  end = start + rng.below(draft.sections.size - start + 1)
  var wanted = Wanted { start, end, uses: drawn_uses(edit rng, library, rng.below(3)) }
  for edit use in wanted.uses {
    if start < end and rng.below(4) == 0 { use.origin = start + rng.below(end - start) }
  }

  begins = 1 + beats_in(draft, 0, start, :lead)
  if rng.below(2) == 0 {
    wanted.resume_on = begins + Beats(wanted.uses.size + rng.below(6))
  }

  if not wanted.uses.is_empty() and rng.below(3) == 0 {
    wanted.start_on = begins + Beats(rng.below(3))
  }

  _ = draft.spliced(start, end, wanted.uses) catch _ { return none }
  Question { library, draft, wanted }
}

test "the first fits are those of the model" (seed: u64) {
  var rng = random.new(seed)
  if drawn_question(edit rng) is some(question) { _ = question.compare() }
}

test "the model agrees on questions that have each number of fits" {
  set_time_limit(5m)
  var rng = random.new(1), tally = List.filled(6, 0)
  for _ in 0..2000 {
    question = drawn_question(edit rng) else continue
    tally[question.compare()] += 1
  }

  expect tally.all(count => count >= 10)
}

// ## Cases that are seldom drawn

fn entry(id: Int, lead: Str, follow: Str, is_link: Bool = true) -> Entry {
  Entry { phrase: phrase_of(100 * id, lead, follow), is_link }
}

// Asks for `inserted` in place of the whole draft.
fn replacing(library: [Entry], sections: [Int], inserted: [Int], resume_on: Beat) -> Question {
  Question {
    library: copy library,
    draft: Draft().spliced(0, 0, sections.map(id => use_of(library, id))),
    wanted: Wanted {
      start: 0,
      end: sections.size,
      uses: inserted.map(id => use_of(library, id)),
      resume_on,
    },
  }
}

fn phrase_ids(question: Question) -> List<List<Int>> {
  question.ask().fits.map(fit => fit.uses.map(use => use.phrase_id))
}

test "a link that's the same before an inserted phrase as after it is listed once" {
  expect phrase_ids(replacing([entry(0, "B>B:1", "B>B:1")], [], [0], 4)) == [[0, 0, 0]]
}

test "a fit may take a partner's last spare step, but no more" {
  is_lead = each(true, false)
  sizes = [32, 8, 9]
  library = List.filled_by(3, id => {
    (long, short) = ("B>B:1 ".repeat(sizes[id] - 1) + "B>B:{33 - sizes[id]}", "B>B:32")
    if is_lead { entry(id, long, short, id > 0) } else { entry(id, short, long, id > 0) }
  })

  expect phrase_ids(replacing(library, [], List.filled(31, 0), 1025)).map(ids => ids.sum())
    == [1, 1]
}

test "beats that are far in the future have no fits" {
  last = Beats.units(Int.max_value())
  var question = replacing([entry(0, "B>B:1", "B>B:1")], [0], [0], each(1, last))
  question.wanted.start_on = each(1, last)
  expect question.compare() == 0
}

test "the many runs that would keep only some of a repeated link don't hide the fits after them" {
  library = List.filled_by(20, id => entry(id, "B>B:1", "B>B:1"))
  question = replacing(library, [0, 0, 0, 0, 1, 1, 1, 1], [], 4)
  expect phrase_ids(question) == [[2, 2, 2], [2, 2, 3], [2, 2, 4], [2, 2, 5], [2, 2, 6]]
}

test "a step that's repeated only if a named section is counted can be put back once" {
  library = [entry(0, "B>B:1", "B>B:1"), entry(1, "B>B:4", "B>B:4", false)]
  var question = replacing(library, [0, 0], [1], 6)
  expect phrase_ids(question) == []
  question.wanted.uses[0].origin = 1
  expect phrase_ids(question) == [[1, 0], [0, 1]]
}

test "a link may add one more of a repeated step that the inserted phrases keep" {
  expect phrase_ids(replacing([entry(0, "B>B:1", "B>B:1")], [0, 0], [0, 0], 4)) == [[0, 0, 0]]
}
