// Lemmas that are only needed inside the proof about fits.
part of fits

// The same steps follow the passage, so if the first keeps its beat they all do.
proof fn later_steps_stay(after: Draft, draft: Draft, wanted: Wanted, fit: Fit, who: Partner) {
  spec then = draft.tracks.of(who).steps
  spec now = after.tracks.of(who).steps
  spec was = draft.steps_before(wanted.end, who)

  require wanted.end <= draft.sections.size and wanted.start + fit.uses.size <= after.sections.size
  require after.sections[wanted.start + fit.uses.size..] == draft.sections[wanted.end..]
  require then.size - was <= now.size and now[now.size - (then.size - was)..] == then[was..]
  require lands(after, draft, wanted, fit, who)

  claim if wanted.resume_on is none { keeps_later_beats(after, draft, wanted.end, who) }
}
