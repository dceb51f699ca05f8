// Terms and lemmas that are only needed inside the proof about the search.
part of runs

spec fn rises_below(links: [Int], limit: Int) -> Bool {
  every at, link in links {
    0 <= link < limit and every earlier in 0..at { links[earlier] < link }
  }
}

spec fn Endings.allows(self, room: Pair<Size>) -> Bool {
  @shortest.any(steps => steps.lead <= room.lead and steps.follow <= room.follow)
}

// Whether the gap can be filled by a run whose last link ends like this.
spec fn can_end(gap: Gap, shape: Shape, end: Stances) -> Bool {
  if gap.middle is some(middle) and shape.before == shape.size {
    end == middle.start
      and agree(middle.end, gap.end)
      and if middle.beats_before is some(beats) { beats == gap.beats }
  } else {
    agree(end, gap.end)
  }
}

// Whether these are the endings among the first `count` links.
spec fn are_endings(
  endings: EndingsByStart,
  gap: Gap,
  shape: Shape,
  library: [Span],
  count: Int,
) -> Bool {
  (every _, each in endings { rises_below(each.links, count) }) and every at, link in library {
    if at < count and can_end(gap, shape, link.end) {
      endings.get((link.start, link.beats)) is some(each)
        and each.links.has(at)
        and each.allows(link.steps)
    }
  }
}

spec fn can_follow(here: Progress, link: Span) -> Bool {
  agree(here.stances, link.start)
    and link.beats.lead <= here.beats.lead
    and link.beats.follow <= here.beats.follow
    and link.steps.lead <= here.steps.lead
    and link.steps.follow <= here.steps.follow
}

spec fn is_after(next: Progress, here: Progress, link: Span) -> Bool {
  next.stances == link.end
    and next.beats.lead == here.beats.lead - link.beats.lead
    and next.beats.follow == here.beats.follow - link.beats.follow
    and next.steps.lead == here.steps.lead - link.steps.lead
    and next.steps.follow == here.steps.follow - link.steps.follow
}

spec fn can_enter(gap: Gap, middle: Middle, reached: Progress) -> Bool {
  agree(reached.stances, middle.start)
    and if middle.beats_before is some(beats) {
      gap.beats.lead - reached.beats.lead == beats.lead
        and gap.beats.follow - reached.beats.follow == beats.follow
    }
}

spec fn is_past_middle(
  gap: Gap,
  shape: Shape,
  done: Int,
  reached: Progress,
  here: Progress?,
) -> Bool {
  if gap.middle is some(middle) and done == shape.before {
    (here is not none) == can_enter(gap, middle, reached)
      and if here is some(past) {
        past.stances == middle.end and past.beats == reached.beats and past.steps == reached.steps
      }
  } else {
    here == reached
  }
}

spec fn is_finished(gap: Gap, shape: Shape, reached: Progress) -> Bool {
  reached.beats.lead == 0
    and reached.beats.follow == 0
    and if gap.middle is some(middle) and shape.size == shape.before {
      can_enter(gap, middle, reached) and agree(middle.end, gap.end)
    } else {
      agree(reached.stances, gap.end)
    }
}

spec fn is_worth_trying(gap: Gap, shape: Shape, done: Int, here: Progress, link: Span) -> Bool {
  can_follow(here, link)
    and if done + 1 >= shape.size { link.beats == here.beats and can_end(gap, shape, link.end) }
}

spec fn Search.is_ready(self) -> Bool {
  0 <= @shape.before <= @shape.size <= min(3, @gap.spare_sections)
    and (@gap.middle is not none or @shape.before == 0)
    and @everything.size == @library.size
    and (every at, link in @everything { link == at })
    and are_endings(@endings, @gap, @shape, @library, @library.size)
}

spec fn Search.has_reached(self, chosen: [Int], reached: Progress) -> Bool {
  chosen.size <= @shape.size
    and @gap.connects(chosen, @shape.before, @library)
    and reached.stances == @gap.end_of(chosen, @library)
    and reached.beats.lead == @gap.beats.lead - beats_in(chosen, @library, :lead)
    and reached.beats.follow == @gap.beats.follow - beats_in(chosen, @library, :follow)
    and reached.steps.lead == @gap.spare_steps.lead - steps_in(chosen, @library, :lead)
    and reached.steps.follow == @gap.spare_steps.follow - steps_in(chosen, @library, :follow)
}

// ## How far the search has got

// A place in the order of runs. The search has listed all those before some mark.
spec data Mark { size: Int, before: Int, first: Int, second: Int, third: Int, fourth: Int }

spec fn is_below(a: Mark, b: Mark) -> Bool {
  if a.size != b.size { return a.size < b.size }
  if a.before != b.before { return a.before < b.before }
  if a.first != b.first { return a.first < b.first }
  if a.second != b.second { return a.second < b.second }
  if a.third != b.third { return a.third < b.third }
  a.fourth < b.fourth
}

spec fn link_at(links: [Int], next: Int, at: Int) -> Int {
  if 0 <= at < links.size { links[at] } else if at == links.size { next } else { 0 }
}

spec fn links_mark(size: Int, before: Int, links: [Int], next: Int) -> Mark {
  Mark {
    size,
    before,
    first: link_at(links, next, 0),
    second: link_at(links, next, 1),
    third: link_at(links, next, 2),
    fourth: link_at(links, next, 3),
  }
}

// Where the runs that begin with `links` and then `next` would start.
spec fn mark(shape: Shape, links: [Int], next: Int) -> Mark {
  links_mark(shape.size, shape.before, links, next)
}

spec fn shape_mark(size: Int, before: Int) -> Mark {
  Mark { size, before, first: 0, second: 0, third: 0, fourth: 0 }
}

spec fn Run.mark(self) -> Mark { links_mark(@links.size, @before, @links, 0) }

spec fn Run.is_between(self, from: Mark, to: Mark) -> Bool {
  not is_below(@mark(), from) and is_below(@mark(), to)
}

spec fn lists_up_to(gap: Gap, library: [Span], runs: [Run], to: Mark) -> Bool {
  opaque

  (every at, run in runs {
    gap.is_filled_by(run, library)
      and is_below(run.mark(), to)
      and every earlier in 0..at { is_below(runs[earlier].mark(), run.mark()) }
  })
    and every run: Run {
      if gap.is_filled_by(run, library) and is_below(run.mark(), to) { runs.has(run) }
    }
}

spec fn Search.has_listed(self, runs: [Run], links: [Int], next: Int) -> Bool {
  lists_up_to(@gap, @library, runs, mark(@shape, links, next))
}

// The lowest link that's still to be tried, after `done` of the candidates.
spec fn next_after(candidates: [Int], done: Int) -> Int {
  if 0 < done <= candidates.size { candidates[done - 1] + 1 } else { 0 }
}

proof fn marks_are_in_order(a: Run, b: Run) {
  require a.links.size <= 3 and b.links.size <= 3 and is_below(a.mark(), b.mark())
  claim a.comes_before(b)
}

proof fn listed_are_first(gap: Gap, library: [Span], runs: [Run], to: Mark) {
  require lists_up_to(gap, library, runs, to)
  claim gap.has_first(runs, library)

  prove every at, run in runs {
    every earlier in 0..at { runs[earlier].comes_before(run) }
  } by {
    marks_are_in_order(runs[earlier], run)
  }
}

// The mark can be moved over a stretch where no run fills the gap.
proof fn skip(gap: Gap, library: [Span], runs: [Run], from: Mark, to: Mark) {
  require lists_up_to(gap, library, runs, from) and not is_below(to, from)
  require every run: Run {
    not (gap.is_filled_by(run, library) and run.is_between(from, to))
  }

  claim lists_up_to(gap, library, runs, to)
}

// A run that fills the gap passes every test that the search makes along its way.
proof fn passes(search: Search, chosen: [Int], reached: Progress, here: Progress?, run: Run) {
  spec gap = search.gap
  spec shape = search.shape
  spec library = search.library

  require search.is_ready() and search.has_reached(chosen, reached) and chosen.size < shape.size
  require is_past_middle(gap, shape, chosen.size, reached, here)
  require gap.is_filled_by(run, library)
    and run.links.size == shape.size
    and run.before == shape.before
  require run.links[..chosen.size] == chosen

  claim keeps_repeats(chosen, shape.size - chosen.size, library)
  claim here is some(past)
    and is_worth_trying(gap, shape, chosen.size, past, library[run.links[chosen.size]])

  spec link = run.links[chosen.size]
  spec rest = run.links[chosen.size + 1..]
  prove gap.leads_to(chosen, library[link].start, shape.before, library)
  prove every who: Partner {
    beats_in(run.links, library, who)
      == beats_in(chosen, library, who) + library[link].beats.of(who) + beats_in(rest, library, who)
  }

  prove beats_in(rest, library, :lead) >= 0 and beats_in(rest, library, :follow) >= 0
  prove steps_in(rest, library, :lead) >= 0 and steps_in(rest, library, :follow) >= 0
  prove every repeat: Repeat {
    copies_in(run.links, library, repeat)
      <= copies_in(chosen, library, repeat) + shape.size - chosen.size
  }
}

// Nothing is missed by passing over the links in `from..to`, if the search has ruled them out.
proof fn skip_links(
  search: Search,
  chosen: [Int],
  reached: Progress,
  here: Progress?,
  runs: [Run],
  from: Int,
  to: Int,
) {
  spec gap = search.gap
  spec shape = search.shape
  spec library = search.library

  require search.is_ready() and search.has_reached(chosen, reached) and chosen.size < shape.size
  require is_past_middle(gap, shape, chosen.size, reached, here)
  require search.has_listed(runs, chosen, from) and 0 <= from <= to
  require if here is some(past) and keeps_repeats(chosen, shape.size - chosen.size, library) {
    every at, link in library {
      if from <= at < to { not is_worth_trying(gap, shape, chosen.size, past, link) }
    }
  }

  claim search.has_listed(runs, chosen, to)

  prove every run: Run {
    if gap.is_filled_by(run, library) {
      not run.is_between(mark(shape, chosen, from), mark(shape, chosen, to))
    }
  } by {
    if run.is_between(mark(shape, chosen, from), mark(shape, chosen, to)) {
      passes(search, chosen, reached, here, run)
    }
  }
}

proof fn enter(
  search: Search,
  chosen: [Int],
  reached: Progress,
  here: Progress,
  link: Int,
  next: Progress,
  runs: [Run],
) {
  spec gap = search.gap
  spec shape = search.shape
  spec library = search.library

  require search.is_ready() and search.has_reached(chosen, reached) and chosen.size < shape.size
  require is_past_middle(gap, shape, chosen.size, reached, here)
  require 0 <= link < library.size
    and can_follow(here, library[link])
    and is_after(next, here, library[link])
  require search.has_listed(runs, chosen, link)

  claim search.has_reached(chosen + [link], next) and search.has_listed(runs, chosen + [link], 0)

  prove mark(shape, chosen, link) == mark(shape, chosen + [link], 0)
}

proof fn leave(search: Search, chosen: [Int], link: Int, runs: [Run]) {
  spec shape = search.shape
  spec library = search.library

  require chosen.size < shape.size <= 3
    and search.has_listed(runs, chosen + [link], library.size + 1)

  claim search.has_listed(runs, chosen, link + 1)
}
