// Differences between two texts that a reader can't see.
import unicode

pub fn is_padding(c: Char) -> Bool { c.is_space() or c is '\u{200b}' | '\u{feff}' }

// Texts that differ only in the padding around them, or in how Unicode spells a letter, have the
// same plain form.
pub fn plain(text: Str) -> Text { unicode.nfc(unicode.trim_where(text, is_padding)) }
