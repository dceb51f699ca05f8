# Notes

## Open questions about the spec
- **When do skaters see a change?** Here, once the coach approves it. Until then they keep the last
  approved version, even if a phrase in it has been edited.
- **Must the partners be in the same hold at the same time?** The spec gives each partner a hold,
  and asks only that each one's steps connect. So approval doesn't compare one partner's hold with
  the other's, and their beats have to agree only in total.
- **Can a passage begin inside a phrase?** Here it's a run of whole phrases. To change part of one
  in a single program, the coach copies it, edits the copy and splices that in. The steps that the
  copy keeps are still the same steps.

## Rules that must always hold
1. In an approved program, both partners have the same total beats, and each step begins as the
   previous one ends.
2. Mirroring a phrase twice gives back the original.
3. Feedback stays with its step, and is set aside if that step is removed. It never lands on another.
4. A change reaches what it should and nothing else: a splice only its passage, and an edit every
   draft that uses the phrase, but no approved version.
5. A linking move that's offered fits both partners at both ends.
6. A skater is told of every step that they must relearn, and every accent that has lost its step.
7. Only its coach changes a phrase or a program, and only the coach and its two skaters see a program.
