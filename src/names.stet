// What people, phrases, steps, programs and accents are called.
import error

pub type Name = Text where 1 <= it.char_count() <= 100

// A coach has to write a step's name as a Name, but mirroring can lengthen it, as "left" becomes
// "right". So the limit is in two halves. This type refuses an empty name wherever one is read, and
// `check_step_name` refuses a long one when a coach sends it. Each gives the whole limit as its
// reason, and a `where` can't take that from a constant.
pub type StepName = Text where not it.is_empty(), "must have 1 to 100 characters"

// One of the `known` names may be sent back however long it is, so that a phrase can still be
// edited after it's been mirrored.
pub fn check_step_name(field: Str, name: StepName, known: [Str]) {
  if Name.of(name) is none and not known.has(name) {
    fail error.with_field(error.bad_request("must have 1 to 100 characters"), field)
  }
}
