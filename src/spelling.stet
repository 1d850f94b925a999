// Differences between two texts that a reader can't see.
import unicode

fn is_padding(c: Char) -> Bool { c.is_space() or c is '\u{200b}' | '\u{feff}' }

pub fn is_trimmed(text: Str) -> Bool { text == unicode.trim_where(text, is_padding) }

// The form that candidates' names are compared in. It keeps any padding, since a script from before
// that was refused is still found by its name as it was loaded.
pub fn nfc_name(name: Str) -> Text { unicode.nfc(name) }

// The form that choices are compared in. Texts that differ only in the padding around them, or in
// how Unicode spells a letter, have the same plain form.
pub fn plain(text: Str) -> Text { unicode.nfc(unicode.trim_where(text, is_padding)) }
