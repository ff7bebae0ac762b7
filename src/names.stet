// The short texts that people type.
import unicode

pub type Name = Text
  where it.char_count() <= 200, "must have at most 200 characters",
    not unicode.trim(it).is_empty(), "can't be blank"
