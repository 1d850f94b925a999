// A candidate is known by their name, and has one script on a paper.
import error
import unicode
import ./spelling { is_padding }

// Stray padding would let the same candidate be loaded twice. Names that are equal in NFC are one
// candidate, so a script is kept under that form, beside its name as it was loaded.
pub type Candidate = Text
  where 1 <= it.size <= 200 and it == unicode.trim_where(it, is_padding),
    "must have 1 to 200 bytes, and no space, U+200B or U+FEFF around them"

pub fn already_loaded() -> error.Error {
  error.conflict("That candidate's answers are already loaded.", code: "already_loaded")
}
