// What people, phrases, steps, programs and accents are called.
pub type Name = Text where 1 <= it.char_count() <= 100
