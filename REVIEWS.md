# Reviews

## 2027-01-09, at 226da22

### Bug: a skater is told to drop a step that has only moved
It happens when a program repeats a step, and a change shifts one repeat onto another's old beat.

**Input.** Two phrases of one step each, "swing roll" and "twizzle". Each takes 2 beats, is the same
for both partners, and starts and ends on the left foot, forward and `hand_in_hand`.
1. Build [swing roll, swing roll] and approve it. The lead marks version 1 as learned.
2. Splice the twizzle in at 0, removing nothing, and approve that.
3. The lead asks for `GET /programs/:id/changes`.

| The lead's step | Version 1 | Version 2 | What the lead is told |
|-|-|-|-|
| 3, twizzle | | beat 1 | `new` |
| 1, swing roll | beat 1 | beat 3 | **`dropped`**, and not in `relearn` |
| 2, swing roll | beat 3 | beat 5 | `moved`, from 3 to 5 |

**The right answer.** Nothing was removed, so `dropped` is empty, and step 1 is `moved` from 1 to 3.
NOTES.md says that "a step that's unchanged but falls on another beat is to be relearned, as
`moved`", and README.md called it proved that "none that they still need is dropped". With a twizzle
of 3 beats, that's just what the program says.

**What it did.** It gave the last column, and the coach saw the same in `since_approval`. A skater
who drops the one roll and moves the other has one roll left, and nothing on beat 3. The reply also
contradicts itself: an accent on step 1 is `step_moved`, to beat 3, and its feedback is `attached`.

Two other ways to see it:
- Remove the twizzle from [twizzle, swing roll, swing roll]. The first roll is `moved` from 3 to 1,
  and the second is `dropped`, though it's still there, on beat 3.
- Put the twizzle before a single phrase of four 1-beat strokes: LFO, RFO, LFO, RFO. The last two are
  `moved`, and the first two are `dropped`.

### For the owner to decide
Each of these was seen. They look deliberate, or come from the server library, but could hurt a user.
- **A stray capital keeps the wrong side.** "LEft arm" and "rightWard lunge" are the same in a
  mirrored copy, with no warning, though the ticket says "however they're capitalized". This is the
  open question in NOTES.md.
- **A mirrored copy from before that ticket stays wrong.** It has "LFO edge" on the right foot, and
  spliced in mirrored it now has "RFO edge" on the left foot.
- **Leaving a part out of `PUT /programs/:id/skaters` removes its skater.** Sending just a new
  `lead_id` shuts the follow out, and what they had learned is forgotten even once they're put back.
  Neither README.md nor NOTES.md says that a part which is left out is cleared.
- **Without `from`, feedback can go to a repeat that the coach didn't mean, with no warning.**
  Replacing [A, A] with [copy of A, copy of A, A] or [mirrored A, mirrored A, A] gives both old steps
  to the first two, and the A that's still there is new. NOTES.md's "a phrase keeps its own steps"
  suggests otherwise.
- **Taking a splice back doesn't bring feedback back.** Remove a section and put it in again, and its
  feedback stays set aside.
- **Skaters can see unapproved work through feedback.** They get the draft's move as `written_for` at
  once. Feedback on a step that was tried and removed reaches them at the next approval.
- **One coach can hold up another,** though NOTES.md says that other coaches don't wait. While a phrase
  in 100 full drafts was mirrored, with 16 more of that coach's writes waiting, another coach's request
  took 3.5 s. With 12 waiting it took 0.02 s. Of 20 such edits sent at once, 10 got 503 after 30 s,
  and none of those was saved.

### What else was tried, with no fault found
All of it went through the built server, on Postgres.
- 94 random sessions of splices, `from`, copies, edits, mirrors, music, accents and approvals, against
  a separate model. That compared steps, mirrored names, breaks and their links, status, set-aside
  feedback and old versions. It compared 3,518 searches for fits with trying every run of links.
- Odd names and text, numbers at and past their limits, misspelled fields, 150 links that tie, and a
  name that mirroring takes to 120 characters.
- The routes that name a program, phrase or account, as a stranger, another coach, a skater and the
  admin. Retries with an `Idempotency-Key`, twelve of the same write at once, a splice against a mirror
  or a deletion, and marking a version learned against a change of skater.
- Killing the server during an edit of 100 drafts. None had changed, and the retry was saved once.
- An approved draft that was saved by the server from before names were mirrored.
- A full library with the longest names, and 199 breaks. The draft and its fits each took under 1 s.

## 2027-01-09, a second review, at 18f0f87
The code hasn't changed since the review above, so its bug is still open.

### Bug: a skater isn't told of a repeat that's added in front of a step they know
This is close to the bug above, but here nothing is wrongly `dropped`, and the step that goes missing
is a new one. README.md's account of the gap in rule 6 doesn't cover it.

**Input.** The same two phrases, "swing roll" and "twizzle", of 2 beats each.
1. Build [swing roll, twizzle] and approve it. The lead marks version 1 as learned.
2. Splice another swing roll in at 0, removing nothing, and approve that.
3. The lead asks for `GET /programs/:id/changes`.

| The lead's step | Version 1 | Version 2 | What the lead is told |
|-|-|-|-|
| 3, swing roll | | beat 1 | **nothing** |
| 1, swing roll | beat 1 | beat 3 | `moved`, from 1 to 3 |
| 2, twizzle | beat 3 | beat 5 | `moved`, from 3 to 5 |

**The right answer.** The program has gained a roll, so one roll is `new`. Rule 6 says that a skater
is told of every step that they must relearn. Splicing the roll in at 1 makes the same moves on the
same beats, and then the lead is told of a `new` roll on beat 3, and that the twizzle has moved.

**What it did.** It gave the last column, with nothing `new` or `dropped`, and the coach saw the same
in `since_approval`. A skater who moves the roll and the twizzle as they're told skates one roll
where there are two, and has nothing on beat 1.

Other ways to see it:
- Put [swing roll, twizzle] in front of itself. The program doubles, but the lead is only told that
  their two steps have moved, to beats 5 and 7.
- Name the old section, by replacing the roll with [swing roll, swing roll `from` 0].
- Send a fit. On [stroke, twizzle], where the stroke is a link of 2 beats, ask at 0 with `resume_on` 3.
  The one fit adds a stroke, and that isn't listed.

A model skater did just what `since_approval` said, after random splices of one-step phrases. Where
phrases could repeat, they ended up with the wrong steps in 34 of 292 splices, and in 24 of those a
new step was missing. Where none repeated, they were right in all 300.

### For the owner to decide
Each of these was seen. They follow the written rules, or nothing rules them out, but could hurt a user.
- **One section's feedback can be split between two, with no warning.** A is [push, close], and C is
  its copy, edited to [push, lift]. Replace the whole of [A, C] with [C, C], with no `from`. The old
  C's push keeps its feedback on beat 5, but its lift's feedback jumps from beat 7 to beat 3, in the
  other section, and the lift's accent is `step_moved`. That's wrong whichever C the coach meant.
- **A fit's link can take the feedback and accent from the coach's own phrase.** The draft is one link
  of 2 beats, with feedback, and an accent on beat 3. Ask to replace it with itself, with `start_on` 3
  and `resume_on` 5. The fit puts the same link in front, and that gets the feedback and the accent.
  So the accent is lost, though the coach's phrase starts on it. README.md's part on fits doesn't say
  to use `from` here.
- **A preview shows a revision that doesn't exist yet.** On a draft at 2 it says 3, and README.md says
  to send the one that you last read. The splice then gets 409. If one other change has come in
  between, 3 is accepted: approving with it approved a draft that the coach hadn't seen.
- **Renaming a phrase can lose its feedback for good.** The steps have to be sent again, and if they're
  the same but have no ids, their feedback is set aside. README.md warns of it, but the reply doesn't,
  and `since_approval` shows no change.
- **"leftwards" and "rightwards" aren't mirrored,** as the ticket doesn't list them. So a mirrored
  "leftwards lunge" names the wrong side, and so does "L foot".

### What else was tried, with no fault found
All of it went through the built server, on Postgres.
- Two copies of the server on one database, with eight callers splicing, editing, approving, writing
  feedback and marking versions learned, for about 25,000 requests. For half of the time, connections to
  the database were cut at random, and 592 replies of 503 were retried, each write under its
  `Idempotency-Key`. No feedback or version was lost or doubled, each version was the draft that had
  been read, and the drafts matched their phrases. A replaced token stopped working on both at once.
- 320 searches for fits among links and partly edited copies of them, against previewing every run of
  links. Up to 60 copies of a repeated link didn't reach `search_too_large`.
- A database that was written by the first finished server, at 0845dfd. Its draft, version, changes,
  feedback and phrase read the same, apart from gaining `hold_clashes`, and it could still be changed.
- Splices and edits that would make 6,400 steps, which got `too_long` within a second. Twelve reads at
  once of a draft with 199 breaks and a full library, which each took under a second.
- Beats with exponents and at the largest value, repeated keys, empty bodies, and odd paging and `since`.
