// Searches a library for the runs of links that fill a gap in a draft.
//
// Only one start and one length will do for a run's last link, so that's looked up. A search for
// three links then takes as long as trying each pair.
import ./moves { Beats, Stance }
import ./pair { Pair, Partner }
import ./phrase { PhraseStepId }

pub const max_links = 3

pub type Stances = Pair<Stance>

// A step that's removed `count` times over. Links may put back all of those or none, since a splice
// is refused if only some would stay.
pub data Repeat { partner: Partner, source: PhraseStepId, count: Int }

// A link one way round, as far as the search is concerned.
pub data Span {
  start: Stances,
  end: Stances,
  beats: Pair<Beats>,
  steps: Pair<Int>,
  repeats: Set<Repeat> = Set(),
}

// The inserted phrases, which links go before or after. `beats_before` is what those before must
// take.
pub data Middle { start: Stances, end: Stances, beats_before: Pair<Beats>? = none }

// What the links have to do. Where `start` or `end` is none, anything connects.
pub data Gap {
  start: Stances?,
  middle: Middle?,
  end: Stances?,
  beats: Pair<Beats>,
  spare_sections: Int,
  spare_steps: Pair<Int>,
}

// Each link is a position in the library. The first `before` of them go before the middle.
pub data Run { links: List<Int>, before: Int }

// A search is cut short once it has found this many runs, or looked at this many links and repeats.
pub data Limits { runs: Int, work: Int }

// The first runs, in order. If it's cut short, there may be more after them.
pub data Found { runs: List<Run> = [], is_cut_short: Bool = false, work: Int = 0 }

// How many links a run has, and how many of those go before the middle.
data Shape { size: Int, before: Int }

// How the partners stand partway through a run, and what's left for the rest of its links.
data Progress { stances: Stances?, beats: Pair<Beats>, steps: Pair<Int> }

fn meets(end: Stances?, start: Stances?) -> Bool { end is none or start is none or end == start }

fn has_room(room: Pair<Int>, steps: Pair<Int>) -> Bool {
  steps.lead <= room.lead and steps.follow <= room.follow
}

fn minus(beats: Pair<Beats>, taken: Pair<Beats>) -> Pair<Beats> {
  Pair { lead: beats.lead - taken.lead, follow: beats.follow - taken.follow }
}

// Returns none if the link doesn't connect, or is too long.
fn Progress.after(self, link: Span) -> Progress? {
  if link.beats.lead > @beats.lead or link.beats.follow > @beats.follow { return none }
  if not (meets(@stances, link.start) and has_room(@steps, link.steps)) { return none }
  Progress {
    stances: link.end,
    beats: minus(@beats, link.beats),
    steps: Pair { lead: @steps.lead - link.steps.lead, follow: @steps.follow - link.steps.follow },
  }
}

// Goes through the middle, if that comes after `done` links. Returns none if it can't start here.
fn Gap.past_middle(self, shape: Shape, done: Int, reached: Progress) -> Progress? {
  middle = @middle else return reached
  if done != shape.before { return reached }
  if not meets(reached.stances, middle.start) { return none }
  if middle.beats_before is some(wanted) and minus(@beats, reached.beats) != wanted { return none }
  Progress { ..reached, stances: middle.end }
}

const no_beats = Pair<Beats> { lead: 0, follow: 0 }

// Whether the gap is filled, once all the links have been skated.
fn Gap.is_filled(self, shape: Shape, reached: Progress) -> Bool {
  @past_middle(shape, shape.size, reached) is some(last)
    and last.beats == no_beats
    and meets(last.stances, @end)
}

// ## The last link

// The links that can end a run, and have the same start and beats. Each has at least as many steps
// as one of `shortest`, so a nearly full draft needn't try them all.
data Endings { links: List<Int> = [], shortest: List<Pair<Int>> = [] }

fn Endings.add(edit self, at: Int, steps: Pair<Int>) {
  @links.push(at)
  if @shortest.any(other => has_room(steps, other)) { return }
  @shortest.retain(other => not has_room(other, steps))
  @shortest.push(steps)
}

type EndingsByStart = Map<(Stances, Pair<Beats>), Endings>

fn endings_of(gap: Gap, shape: Shape, library: [Span]) -> EndingsByStart {
  var endings = EndingsByStart()
  for at, link in library {
    if gap.is_filled(shape, Progress { stances: link.end, beats: no_beats, steps: link.steps }) {
      endings.get_or_insert((link.start, link.beats), Endings {}).add(at, link.steps)
    }
  }

  endings
}

// ## The search

// A search for the runs of one shape. `everything` lists each position in the library.
data Search {
  gap: Gap,
  shape: Shape,
  library: [Span],
  everything: List<Int>,
  endings: EndingsByStart,
  limits: Limits,
}

// Returns the links that are worth trying after `done` others.
fn Search.candidates(self, done: Int, here: Progress) -> [Int] {
  stances = here.stances else return @everything
  if done + 1 < @shape.size { return @everything }
  endings = @endings.get((stances, here.beats)) else return []
  if endings.shortest.any(steps => has_room(here.steps, steps)) { endings.links } else { [] }
}

// Whether each repeat that the `chosen` links put back can be put back in full.
fn Search.can_keep_repeats(self, chosen: [Int], edit work: Int) -> Bool {
  for link in chosen {
    for repeat in @library[link].repeats {
      work += 1
      kept = chosen.count(other => @library[other].repeats.has(repeat))
      if kept + @shape.size - chosen.size < repeat.count { return false }
    }
  }

  true
}

// Adds the runs that begin with the `chosen` links.
fn Search.extend(self, edit chosen: List<Int>, reached: Progress, edit found: Found) {
  if chosen.size == @shape.size {
    if @gap.is_filled(@shape, reached) and @can_keep_repeats(chosen, edit found.work) {
      found.runs.push(Run { links: chosen, before: @shape.before })
    }

    return
  }

  here = @gap.past_middle(@shape, chosen.size, reached) else return
  candidates = @candidates(chosen.size, here)
  if candidates.is_empty() or not @can_keep_repeats(chosen, edit found.work) { return }
  for link in candidates {
    found.is_cut_short = found.runs.size >= @limits.runs or found.work >= @limits.work
    if found.is_cut_short { return }
    found.work += 1
    next = here.after(@library[link]) else continue
    chosen.push(link)
    @extend(edit chosen, next, edit found)
    _ = chosen.pop()
  }
}

// Returns the first runs that fill the gap. Those with the fewest links come first, then
// those with the fewest before the middle, and then they're in the library's order, link by link.
pub fn find(gap: Gap, library: [Span], limits: Limits) -> Found {
  start = Progress { stances: gap.start, beats: gap.beats, steps: gap.spare_steps }
  var found = Found {}, chosen = List<Int>()
  for size in 0..min(max_links, gap.spare_sections) + 1 {
    for before in 0..if gap.middle is none { 1 } else { size + 1 } {
      shape = Shape { size, before }
      everything = List.filled_by(library.size, at => at)
      endings = endings_of(gap, shape, library)
      search = Search { gap, shape, library, everything, endings, limits }
      search.extend(edit chosen, start, edit found)
      if found.is_cut_short { return found }
    }
  }

  found
}
