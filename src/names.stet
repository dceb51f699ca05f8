// What people, phrases, steps, programs and accents are called.
pub type Name = Text where 1 <= it.char_count() <= 100

// A step's name is written as a Name, but mirroring can lengthen it, as "left" becomes "right".
pub type StepName = Text where not it.is_empty(), "must have 1 to 100 characters"
