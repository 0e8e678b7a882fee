// The names that people type, of groups, members, compounds and solvents.
import unicode

// The limit leaves room for a long systematic name. Postgres can't store a NUL.
pub type Name = Text
  where not unicode.trim(it).is_empty() and it.char_count() <= 500,
    "must have 1 to 500 characters, and not be blank",
    not it.has(0), "can't have a NUL character"
