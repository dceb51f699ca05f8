# Notes

## Open questions about the spec
None.

## Rules that must always hold
1. In an approved program, both partners have the same total beats, and each step begins as the
   previous one ends. If it has music, it's exactly that long.
2. Mirroring a phrase twice gives back the original. Mirroring changes nothing in a step's name but
   its sides.
3. Feedback stays with its step, and is set aside if that step is removed. It never lands on another.
   When a splice says which section a phrase was, that section's feedback and accents go there or
   lose their step. They never go anywhere else, for either partner.
4. A change reaches what it should and nothing else: a splice only its passage, and an edit every
   draft that uses the phrase. An approved version never changes, down to its steps' names.
5. A linking move that's offered fits both partners at both ends.
6. A fit, sent before anything else changes, is accepted, connects for both partners, and lands on
   the beats asked for. Without `resume_on`, every step after the passage keeps its beat. No fit is
   missed, unless five come before it.
7. A skater who starts from what they learned, takes out each `dropped` step and each `was`, and
   puts in each step to relearn, has exactly the new moves on the new beats. A step that's still in
   the program is never `dropped`. They're also told of every accent that has lost its step.
8. Every clash of holds is listed, and nothing else is.
9. Only its coach changes a phrase or a program, and only the coach and its two skaters see a program.
10. Leaving a partner out of a request never removes their skater or their steps.
11. No reply shows a revision that hasn't been saved.

## Other rules
### Phrases and mirroring
- A phrase needs a step for each partner, and its own steps must connect. Its partners' beats may differ.
- In an edit, a null `name` or `is_link` counts as left out. A null for a partner's steps gets 400,
  as an empty list does.
- The sides in a step's name are whole words, where a word is a run of the letters A to Z in either
  case. Mirroring swaps them whichever foot the step is on.
  - "left" and "right" swap, as do "leftward" and "rightward", if they're in lower case, in capitals
    or have just a capital first letter, and they keep that form.
  - An edge code swaps its L or R. It's all capitals: L or R, then F or B, then any number of O and
    I, or none.
  - Nothing else is mirrored. That includes "leftwards", "rightwards", "L foot", and a side with a
    stray capital, such as "LEft".
- Mirroring can take a step's name past 100 characters, since "right" is longer than "left". An edit
  may send such a name back, if one of that partner's steps in the phrase has it already.
- A mirrored section that was saved before names were mirrored keeps its names until it's next
  spliced in, or its phrase is next edited or mirrored. An edit that only renames the phrase counts.

### Which steps a splice keeps
- A passage is a run of whole phrases. To change part of one in a single program, the coach copies
  it, edits the copy and splices that in. The steps that the copy keeps are still the same steps.
- A section that's named by a `from`, and the phrase that names it, take no part in the next two
  rules. The rest of the passage is paired as if they weren't there.
- A step only passes from one phrase to a copy if the passage now has that step less often in the
  phrase, and more often in the copy. It isn't mirrored if its section is still there unchanged,
  unless the passage has that phrase both ways round.
- Within that, repeats of a step are paired in order, and any extra ones are new. If that leaves one
  over, as when only some would stay, the splice is refused, since feedback could go to the wrong one.
- Removing a step is final. If its phrase is spliced in again later, the feedback stays set aside and
  its accents stay lost. To move a section, replace a passage that covers its old and new places.

### Links and fits
- A link is a single phrase marked `is_link`. It counts both ways round, at a break and in a fit, if
  mirroring changes anything in its steps, even just a name.
- At a break, the links that leave the partners' total beats closest are offered first, and then the
  shortest. They're offered there even if the draft is too long to take one.
- Inserted phrases that don't connect with each other have no fits. Neither that nor `start_on`
  changes `beats_to_fill`, which is for the links on both sides together.
- Two runs of links that make the very same splice are one fit, in the earlier place.
- A fit's `lost_accents` includes those that were lost already.

### Drafts and approval
- A draft is `unfinished` if it can't be approved, `ready` if it can, and `approved` until it next
  changes. A change to its accents or its music counts.
- `wrong_length` comes after every other refusal of an approval, including the limit on versions.
- A request that sets the music and leaves `beats` out gets 400.
- An accent is meant for the start of a step. A lost accent doesn't stop an approval.
- Holds are compared once on each beat on which either partner starts a step. A partner who starts
  one then has its starting hold, and one in the middle of a step that starts and ends in the same
  hold has that hold. One in the middle of a change of hold, or who has finished, has none. It's a
  clash when both have a hold and the two differ. If their total beats are the same, their last
  steps' ending holds are compared too, on the beat that is that total plus 1.

### Skaters and feedback
- Skaters see a change once it's approved. Until then they keep the last approved version, even if a
  phrase in it has been edited.
- Skaters get three glimpses of the draft. A program's `status` is its draft's. If the coach writes
  feedback on an approved step that the draft has since changed, they see it at once, with the new
  move as its `written_for`. And feedback on a step that was tried and removed again shows that step
  after the next approval.
- A skater who hasn't marked a version as learned, or who has taken over a part, has all of it to
  learn.
- A coach writes and reads feedback against the draft, and a skater against the latest version.
  Feedback on a newer step is hidden from skaters until the next approval. Both skaters see all the
  rest, and each other's changes.
- Accounts aren't deleted. To shut someone out, replace their token.

### Limits
- A coach's changes are made one at a time. An edit of a phrase that's in many long drafts takes
  seconds, and their other changes wait for it, as may their skaters'. Other coaches can be held up
  too, when many of one coach's writes are waiting. With 20 queued behind an edit of 100 full drafts,
  another coach's write took 2 s.
- Coaches are trusted, so the counts below are their only limits. Their rate and storage have none.
- A coach may have 1,000 skaters, 1,000 phrases and 100 programs. A phrase may have 32 steps for each
  partner. A program may have 200 sections, 1,000 steps for each partner, 200 accents, 1,000
  versions, and 1,000 pieces of feedback from each author. A name may have 100 characters, and
  feedback 2,000. An edit that would make any draft too long is refused for all of them.
- A step's beats are above 0 and at most 64, with up to two decimal places.
