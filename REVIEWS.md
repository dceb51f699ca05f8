# Reviews

## 2027-01-09, at 226da22

### Bug: a skater is told to drop a step that has only moved
It happens when a program repeats a step, and a change shifts one repeat onto another's old beat.

**Input.** Two phrases of one step each, "swing roll" and "twizzle". Each takes 2 beats, is the same
for both partners, and starts and ends on the left foot, forward and `hand_in_hand`.
1. Build [swing roll, swing roll] and approve it. The lead marks version 1 as learned.
2. Splice the twizzle in at 0, removing nothing, and approve that.
3. The lead asks for `GET /programs/:id/changes`.

| The lead's step | Version 1 | Version 2 | What the lead is told |
|-|-|-|-|
| 3, twizzle | | beat 1 | `new` |
| 1, swing roll | beat 1 | beat 3 | **`dropped`**, and not in `relearn` |
| 2, swing roll | beat 3 | beat 5 | `moved`, from 3 to 5 |

**The right answer.** Nothing was removed, so `dropped` is empty, and step 1 is `moved` from 1 to 3.
NOTES.md says that "a step that's unchanged but falls on another beat is to be relearned, as
`moved`", and README.md called it proved that "none that they still need is dropped". With a twizzle
of 3 beats, that's just what the program says.

**What it did.** It gave the last column, and the coach saw the same in `since_approval`. A skater
who drops the one roll and moves the other has one roll left, and nothing on beat 3. The reply also
contradicts itself: an accent on step 1 is `step_moved`, to beat 3, and its feedback is `attached`.

Two other ways to see it:
- Remove the twizzle from [twizzle, swing roll, swing roll]. The first roll is `moved` from 3 to 1,
  and the second is `dropped`, though it's still there, on beat 3.
- Put the twizzle before a single phrase of four 1-beat strokes: LFO, RFO, LFO, RFO. The last two are
  `moved`, and the first two are `dropped`.

### For the owner to decide
Each of these was seen. They look deliberate, or come from the server library, but could hurt a user.
- **A stray capital keeps the wrong side.** "LEft arm" and "rightWard lunge" are the same in a
  mirrored copy, with no warning, though the ticket says "however they're capitalized". This is the
  open question in NOTES.md.
- **A mirrored copy from before that ticket stays wrong.** It has "LFO edge" on the right foot, and
  spliced in mirrored it now has "RFO edge" on the left foot.
- **Leaving a part out of `PUT /programs/:id/skaters` removes its skater.** Sending just a new
  `lead_id` shuts the follow out, and what they had learned is forgotten even once they're put back.
  Neither README.md nor NOTES.md says that a part which is left out is cleared.
- **Without `from`, feedback can go to a repeat that the coach didn't mean, with no warning.**
  Replacing [A, A] with [copy of A, copy of A, A] or [mirrored A, mirrored A, A] gives both old steps
  to the first two, and the A that's still there is new. NOTES.md's "a phrase keeps its own steps"
  suggests otherwise.
- **Taking a splice back doesn't bring feedback back.** Remove a section and put it in again, and its
  feedback stays set aside.
- **Skaters can see unapproved work through feedback.** They get the draft's move as `written_for` at
  once. Feedback on a step that was tried and removed reaches them at the next approval.
- **One coach can hold up another,** though NOTES.md says that other coaches don't wait. While a phrase
  in 100 full drafts was mirrored, with 16 more of that coach's writes waiting, another coach's request
  took 3.5 s. With 12 waiting it took 0.02 s. Of 20 such edits sent at once, 10 got 503 after 30 s,
  and none of those was saved.

### What else was tried, with no fault found
All of it went through the built server, on Postgres.
- 94 random sessions of splices, `from`, copies, edits, mirrors, music, accents and approvals, against
  a separate model. That compared steps, mirrored names, breaks and their links, status, set-aside
  feedback and old versions. It compared 3,518 searches for fits with trying every run of links.
- Odd names and text, numbers at and past their limits, misspelled fields, 150 links that tie, and a
  name that mirroring takes to 120 characters.
- The routes that name a program, phrase or account, as a stranger, another coach, a skater and the
  admin. Retries with an `Idempotency-Key`, twelve of the same write at once, a splice against a mirror
  or a deletion, and marking a version learned against a change of skater.
- Killing the server during an edit of 100 drafts. None had changed, and the retry was saved once.
- An approved draft that was saved by the server from before names were mirrored.
- A full library with the longest names, and 199 breaks. The draft and its fits each took under 1 s.
