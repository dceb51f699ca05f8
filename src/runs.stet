// Searches a library for the runs of links that fill a gap in a draft.
//
// Only one start and one length will do for a run's last link, so that's looked up. A search for
// three links then takes as long as trying each pair.
import ./moves { Beats, Stances }
import ./pair { Pair, Partner }
import ./phrase { PhraseStepId }

part proofs/runs

pub const max_links = 3

// A step that's removed `count` times over. Links may put back all of those or none, since a splice
// is refused if only some would stay.
pub data Repeat { partner: Partner, source: PhraseStepId, count: Int }

// A link one way round, as far as the search is concerned.
pub data Span {
  start: Stances,
  end: Stances,
  beats: Pair<Beats>,
  steps: Pair<Size>,
  repeats: Set<Repeat> = Set(),
} where beats.lead >= 0 and beats.follow >= 0

// The inserted phrases, which links go before or after. `beats_before` is what those before must
// take.
pub data Middle { start: Stances, end: Stances, beats_before: Pair<Beats>? = none }

// What the links have to do. Where `start` or `end` is none, anything connects.
pub data Gap {
  start: Stances?,
  middle: Middle?,
  end: Stances?,
  beats: Pair<Beats>,
  spare_sections: Size,
  spare_steps: Pair<Size>,
}

// Each link is a position in the library. The first `before` of them go before the middle.
pub data Run { links: List<Int>, before: Int }

// A search is cut short once it has found this many runs, or looked at this many links and repeats.
pub data Limits { runs: Int, work: Int }

// The first runs, in order. If it's cut short, there may be more after them.
pub data Found { runs: List<Run> = [], is_cut_short: Bool = false, work: Int = 0 }

// ## What's searched for

spec fn are_in(links: [Int], library: [Span]) -> Bool {
  every link in links { 0 <= link < library.size }
}

spec fn beats_in(links: [Int], library: [Span], who: Partner) -> Beats {
  links.sum(link => if 0 <= link < library.size { library[link].beats.of(who) } else { 0 })
}

spec fn steps_in(links: [Int], library: [Span], who: Partner) -> Int {
  links.sum(link => if 0 <= link < library.size { Int(library[link].steps.of(who)) } else { 0 })
}

// How the partners stand after the last of these links, or before the gap if there are none.
spec fn Gap.end_of(self, links: [Int], library: [Span]) -> Stances? {
  last = links.last() else return @start
  if 0 <= last < library.size { library[last].end } else { none }
}

spec fn agree(end: Stances?, start: Stances?) -> Bool {
  if end is some(ended) and start is some(started) { ended == started }
}

// Whether `start` can come next after the `earlier` links, by way of the middle if that goes there.
spec fn Gap.leads_to(self, earlier: [Int], start: Stances?, before: Int, library: [Span]) -> Bool {
  end = @end_of(earlier, library)
  if @middle is some(middle) and earlier.size == before {
    agree(end, middle.start)
      and agree(middle.end, start)
      and if middle.beats_before is some(beats) {
        beats_in(earlier, library, :lead) == beats.lead
          and beats_in(earlier, library, :follow) == beats.follow
      }
  } else {
    agree(end, start)
  }
}

// Whether each of these links begins as whatever is before it ends.
spec fn Gap.connects(self, links: [Int], before: Int, library: [Span]) -> Bool {
  are_in(links, library)
    and every at, link in links { @leads_to(links[..at], library[link].start, before, library) }
}

spec fn copies_in(links: [Int], library: [Span], repeat: Repeat) -> Int {
  links.count(link => 0 <= link < library.size and library[link].repeats.has(repeat))
}

// Whether each repeat that these links have is put back in full, or could be by `more` links.
spec fn keeps_repeats(links: [Int], more: Int, library: [Span]) -> Bool {
  are_in(links, library) and every link in links {
    every repeat in library[link].repeats {
      copies_in(links, library, repeat) + more >= repeat.count
    }
  }
}

pub spec fn Gap.is_filled_by(self, run: Run, library: [Span]) -> Bool {
  0 <= run.before <= run.links.size <= min(3, @spare_sections)
    and (@middle is not none or run.before == 0)
    and @connects(run.links, run.before, library)
    and @leads_to(run.links, @end, run.before, library)
    and beats_in(run.links, library, :lead) == @beats.lead
    and beats_in(run.links, library, :follow) == @beats.follow
    and steps_in(run.links, library, :lead) <= @spare_steps.lead
    and steps_in(run.links, library, :follow) <= @spare_steps.follow
    and keeps_repeats(run.links, 0, library)
}

// The fewest links come first, then the fewest before the middle, and then the library's order.
pub spec fn Run.comes_before(self, other: Run) -> Bool {
  if @links.size != other.links.size { return @links.size < other.links.size }
  if @before != other.before { return @before < other.before }
  any at in 0..@links.size {
    @links[..at] == other.links[..at] and @links[at] < other.links[at]
  }
}

// Whether these runs all fill the gap and are in order, and any other that does comes after them.
pub spec fn Gap.has_first(self, runs: [Run], library: [Span]) -> Bool {
  (every at, run in runs {
    @is_filled_by(run, library) and every earlier in 0..at { runs[earlier].comes_before(run) }
  })
    and every run: Run {
      if @is_filled_by(run, library) and not runs.has(run) {
        every listed in runs { listed.comes_before(run) }
      }
    }
}

// ## Following a run

// How many links a run has, and how many of those go before the middle.
data Shape { size: Int, before: Int }

// How the partners stand partway through a run, and what's left for the rest of its links.
data Progress { stances: Stances?, beats: Pair<Beats>, steps: Pair<Size> }

fn meets(end: Stances?, start: Stances?) -> Bool { end is none or start is none or end == start }

fn has_room(room: Pair<Size>, steps: Pair<Size>) -> Bool {
  steps.lead <= room.lead and steps.follow <= room.follow
}

fn minus(beats: Pair<Beats>, taken: Pair<Beats>) -> Pair<Beats> {
  Pair { lead: beats.lead - taken.lead, follow: beats.follow - taken.follow }
}

// Returns none if the link doesn't connect, or is too long.
fn Progress.after(self, link: Span) -> Progress? {
  claim (result is not none) == can_follow(self, link)
  claim if result is some(next) { is_after(next, self, link) }

  if link.beats.lead > @beats.lead or link.beats.follow > @beats.follow { return none }
  if not (meets(@stances, link.start) and has_room(@steps, link.steps)) { return none }
  Progress {
    stances: link.end,
    beats: minus(@beats, link.beats),
    steps: Pair { lead: @steps.lead - link.steps.lead, follow: @steps.follow - link.steps.follow },
  }
}

// Goes through the middle, if that comes after `done` links. Returns none if it can't start here.
fn Gap.past_middle(self, shape: Shape, done: Int, reached: Progress) -> Progress? {
  claim is_past_middle(self, shape, done, reached, result)

  middle = @middle else return reached
  if done != shape.before { return reached }
  if not meets(reached.stances, middle.start) { return none }
  if middle.beats_before is some(wanted) and minus(@beats, reached.beats) != wanted { return none }
  Progress { ..reached, stances: middle.end }
}

const no_beats = Pair<Beats> { lead: 0, follow: 0 }

// Whether the gap is filled, once all the links have been skated.
fn Gap.is_filled(self, shape: Shape, reached: Progress) -> Bool {
  claim result == is_finished(self, shape, reached)

  @past_middle(shape, shape.size, reached) is some(last)
    and last.beats == no_beats
    and meets(last.stances, @end)
}

// ## The last link

// The links that can end a run, and have the same start and beats. Each has at least as many steps
// as one of `shortest`, so a nearly full draft needn't try them all.
data Endings { links: List<Int> = [], shortest: List<Pair<Size>> = [] }

fn Endings.add(edit self, at: Int, steps: Pair<Size>) {
  claim @links == old @links + [at] and @allows(steps)
  claim every room: Pair<Size> {
    if (old self).allows(room) { @allows(room) }
  }

  @links.push(at)
  if @shortest.any(other => has_room(steps, other)) { return }
  @shortest.retain(other => not has_room(other, steps))
  @shortest.push(steps)
}

type EndingsByStart = Map<(Stances, Pair<Beats>), Endings>

fn endings_of(gap: Gap, shape: Shape, library: [Span]) -> EndingsByStart {
  claim are_endings(result, gap, shape, library, library.size)

  var endings = EndingsByStart()
  for at, link in library {
    invariant are_endings(endings, gap, shape, library, at)

    if gap.is_filled(shape, Progress { stances: link.end, beats: no_beats, steps: link.steps }) {
      endings.get_or_insert((link.start, link.beats), Endings {}).add(at, link.steps)
    }
  }

  endings
}

// ## The search

// A search for the runs of one shape. `everything` lists each position in the library.
data Search {
  gap: Gap,
  shape: Shape,
  library: [Span],
  everything: List<Int>,
  endings: EndingsByStart,
  limits: Limits,
}

// Returns the links that are worth trying after `done` others.
fn Search.candidates(self, done: Int, here: Progress) -> [Int] {
  proved require @is_ready()
  claim rises_below(result, @library.size)
  claim every at, link in @library {
    if is_worth_trying(@gap, @shape, done, here, link) { result.has(at) }
  }

  stances = here.stances else return @everything
  if done + 1 < @shape.size { return @everything }
  endings = @endings.get((stances, here.beats)) else return []
  if endings.shortest.any(steps => has_room(here.steps, steps)) { endings.links } else { [] }
}

// Whether each repeat that the `chosen` links put back can be put back in full.
fn Search.can_keep_repeats(self, chosen: [Int], edit work: Int) -> Bool {
  proved require are_in(chosen, @library)
  claim result == keeps_repeats(chosen, @shape.size - chosen.size, @library)

  for link in chosen {
    for repeat in @library[link].repeats {
      work += 1
      kept = chosen.count(other => @library[other].repeats.has(repeat))
      if kept + @shape.size - chosen.size < repeat.count { return false }
    }
  }

  true
}

// Adds the runs that begin with the `chosen` links.
fn Search.extend(self, edit chosen: List<Int>, reached: Progress, edit found: Found) {
  spec prefix = old chosen
  proved require @is_ready() and @has_reached(chosen, reached)
  proved require not found.is_cut_short and @has_listed(found.runs, chosen, 0)
  claim chosen == prefix
  claim if found.is_cut_short {
    @gap.has_first(found.runs, @library)
  } else {
    @has_listed(found.runs, prefix, @library.size + 1)
  }

  claim terminates
  decreases @shape.size - chosen.size

  if chosen.size == @shape.size {
    if @gap.is_filled(@shape, reached) and @can_keep_repeats(chosen, edit found.work) {
      found.runs.push(Run { links: chosen, before: @shape.before })
    }

    return
  }

  here = @gap.past_middle(@shape, chosen.size, reached) else {
    proof skip_links(self, prefix, reached, none, found.runs, 0, @library.size + 1)
    return
  }

  candidates = @candidates(chosen.size, here)
  if candidates.is_empty() or not @can_keep_repeats(chosen, edit found.work) {
    proof skip_links(self, prefix, reached, here, found.runs, 0, @library.size + 1)
    return
  }

  for done, link in candidates {
    invariant chosen == prefix and not found.is_cut_short
    invariant @has_listed(found.runs, prefix, next_after(candidates, done))

    proof skip_links(self, prefix, reached, here, found.runs, next_after(candidates, done), link)
    if found.runs.size >= @limits.runs or found.work >= @limits.work {
      proof listed_are_first(@gap, @library, found.runs, mark(@shape, prefix, link))
      found.is_cut_short = true
      return
    }

    found.work += 1
    next = here.after(@library[link]) else {
      proof skip_links(self, prefix, reached, here, found.runs, link, link + 1)
      continue
    }

    chosen.push(link)
    proof enter(self, prefix, reached, here, link, next, found.runs)

    // allow(deep-input): A run has at most three links.
    @extend(edit chosen, next, edit found)
    _ = chosen.pop()
    if found.is_cut_short { return }
    proof leave(self, prefix, link, found.runs)
  }

  proof skip_links(
    self,
    prefix,
    reached,
    here,
    found.runs,
    next_after(candidates, candidates.size),
    @library.size + 1,
  )
}

// Returns the first runs that fill the gap.
pub fn find(gap: Gap, library: [Span], limits: Limits) -> Found {
  claim gap.has_first(result.runs, library)
  claim result.is_cut_short or every run: Run {
    if gap.is_filled_by(run, library) { result.runs.has(run) }
  }

  start = Progress { stances: gap.start, beats: gap.beats, steps: gap.spare_steps }
  var found = Found {}, chosen = List<Int>()
  for size in 0..min(max_links, gap.spare_sections) + 1 {
    invariant lists_up_to(gap, library, found.runs, shape_mark(size, 0))

    places = if gap.middle is none { 1 } else { size + 1 }
    for before in 0..places {
      invariant lists_up_to(gap, library, found.runs, shape_mark(size, before))

      shape = Shape { size, before }
      everything = List.filled_by(library.size, at => at)
      endings = endings_of(gap, shape, library)
      search = Search { gap, shape, library, everything, endings, limits }
      search.extend(edit chosen, start, edit found)
      if found.is_cut_short { return found }
      proof skip(
        gap,
        library,
        found.runs,
        mark(shape, [], library.size + 1),
        shape_mark(size, before + 1),
      )
    }
  }

  proof listed_are_first(
    gap,
    library,
    found.runs,
    shape_mark(min(max_links, gap.spare_sections) + 1, 0),
  )
  found
}
