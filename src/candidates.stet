// A candidate is known by their name, and has one script on a paper. Three of a script's columns
// see to that:
//
// - `candidate` is the name as it was sent, which is how it's shown.
// - `nfc_name` is the form that it's compared in (spelling.stet).
// - `spelling_number` is nearly always 1. Before names were compared in NFC, a candidate could be
//   loaded once for each spelling of theirs. Those scripts all stay, so upgrade.stet numbers them.
//
// No two scripts on a paper have the same `nfc_name` and `spelling_number`. A load or a renaming
// always gives number 1, so it clashes with a name that's in use as long as one of that name's
// scripts is number 1. When that one is renamed, another has to take its number.
import error
import sql { Rows }
import ./access { PaperId, Scorer, Scripts }
import ./spelling

// Stray padding would let the same candidate be loaded twice.
pub type Candidate = Text
  where 1 <= it.size <= 200 and spelling.is_trimmed(it),
    "must have 1 to 200 bytes, and no space, U+200B or U+FEFF around them"

// The scripts that a name has on a paper, in any spelling.
pub fn scripts_of(scorer: Scorer, paper_id: PaperId, name: Str) -> Rows<Scripts> {
  scorer.scripts()
    .where("paper_id = {paper_id} and nfc_name = {spelling.nfc_name(name)}")
    .read_only()
}

pub fn already_loaded(field: Str) -> error.Error {
  refusal = error.conflict("That candidate's answers are already loaded.", code: "already_loaded")
  error.with_field(refusal, field)
}
