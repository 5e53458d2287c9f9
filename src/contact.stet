// How to reach a citizen.

pub type Phone = Text where it.char_count() <= 30, "must have at most 30 characters"

pub data Contact { phone: Phone? = none }
