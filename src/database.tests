// The database keeps these rules by itself, so these tests go around the routes.
import keys
import sql
import server/db { Db }
import server/scenarios
import server/test_db
import ./board { capital, chief, new_passage, new_question, sat_paper, with_server }

with scenarios, Keys, keys.KeyChecks = board.fake_keys()

// Sends the statements as one transaction, and returns the rule or constraint that refused them.
// Any other failure, such as a mistyped statement, fails the test.
fn refusal(statements: [sql.Statement]) -> Text? {
  with db.Pool = db.new_pool(), Db = test_db.of_scene() {
    db.read_committed(tx => for statement in statements { tx.execute(statement) }) catch e {
      if not e.code.starts_with("23") { fail e }  // That's Postgres's class for broken rules.
      detail = "{e.detail()}"
      return (detail.cut_last(' ').1 else fail e).trim_suffix(")")
    }
  }

  none
}

const to_key_2: Str = `{"kind":"rekey","key":2}`
const withdrawal: Str = `{"kind":"withdraw"}`

// What a route would send to record a correction, and each paper that it touched.
fn record(question: Int, change: Str) -> sql.Statement {
  """
    insert into correction (question_id, change, previous_key, reason, made_by)
    values ({question}, {change}::text::jsonb, 1, 'An appeal', 1)
    """
}

fn touch(paper: Int) -> sql.Statement {
  """
    insert into touched_paper
    values ((select max(id) from correction), {paper}, 'Geography', 'rescored', array[1], 0)
    """
}

test "the database refuses any change to what a taken paper printed" {
  with_server(() => {
    _ = new_question(["a", "b"], 1, new_passage())
    _ = sat_paper([(1, [2, 1])])
    _ = new_question(capital, 1)

    expect refusal(["update question set stem = 'What?' where id = 2"]) is none
    expect refusal(["update question set stem = 'What?' where id = 1"]) == "locked_wording_is_final"
    expect refusal(["update question set choices = array['b', 'a'] where id = 1"])
      == "locked_wording_is_final"
    expect refusal(["update question set passage_id = null where id = 1"])
      == "locked_wording_is_final"
    expect refusal(["update question set is_locked = false where id = 1"])
      == "locked_wording_is_final"
    expect refusal(["update passage set text = 'The sun'"]) == "locked_passage_is_final"
    expect refusal(["update paper set is_taken = false, is_open = false"])
      == "taken_paper_can_only_be_opened"
    expect refusal(["update item set number = 2"]) == "item_is_never_updated"
    expect refusal(["insert into item values (1, 2, 2, array[1, 2, 3])"])
      == "taken_paper_gains_no_item"
    expect refusal(["delete from item"]) == "taken_paper_loses_no_item"
  })
}

test "the database lets a taken paper be opened, once, and changed in no other way" {
  with_server(() => {
    paper = board.future_example_paper()
    opening: sql.Statement = "update paper set is_open = true"
    expect refusal([opening]) == "open_paper_is_taken"

    board.take_paper(paper)
    rule = "taken_paper_can_only_be_opened"
    expect refusal(["update paper set is_taken = false"]) == rule
    expect refusal(["update paper set boundaries = '[]'"]) == rule
    expect refusal(["update paper set boundaries = '[]', is_open = true"]) == rule
    expect refusal(["update paper set title = 'Logic', is_open = true"]) == rule
    expect refusal([opening]) is none
    expect refusal(["update paper set is_open = false"]) == rule
    expect refusal(["update paper set boundaries = '[]'"]) == rule
  })
}

test "the database refuses a script until its paper is open" {
  with_server(() => {
    paper = board.future_example_paper()
    script: sql.Statement = "insert into script (paper_id, candidate, nfc_name, picks) values (1, 'ann', 'ann', array[1, 1])"
    expect refusal([script]) == "script_needs_an_open_paper"
    board.take_paper(paper)
    expect refusal([script]) == "script_needs_an_open_paper"
    _ = board.open(paper)
    expect refusal([script]) is none
  })
}

fn add_script(name: Str, nfc_name: Text?) -> sql.Statement {
  "insert into script (paper_id, candidate, nfc_name, picks) values (1, {name}, {nfc_name}, array[1])"
}

test "the database refuses a second script with the same NFC name, or one with none" {
  with_server(() => {
    _ = board.load(sat_paper([(new_question(capital, 1), [3, 1, 2])]), ["Jose\u{301} A"])
    expect refusal([add_script("Jos\u{e9}", "Jos\u{e9}")]) == "one_script_each"
    expect refusal([add_script("Jos\u{e9}", none)]) == "script_has_an_nfc_name"
    expect refusal([add_script("Jose", "Jose")]) is none
  })
}

test "the database refuses to take a paper without locking what it printed" {
  with_server(() => {
    _ = new_question(["a", "b"], 1, new_passage())
    _ = board.new_paper([(1, [2, 1])])

    taking: sql.Statement = "update paper set is_taken = true"
    locks: List<sql.Statement> = [
      "update question set is_locked = true",
      "update passage set is_locked = true",
    ]
    for lock in locks {
      expect refusal([taking, lock]) == "taking_a_paper_locks_its_wording"
    }

    expect refusal(locks + [taking]) is none
  })
}

test "the database refuses a merge that leaves its survivor or the passage unlocked" {
  with_server(() => {
    _ = new_passage()
    _ = new_question(["a", "b"], 1)
    _ = new_question(["a", "b"], 1, passage: 1)

    merge: List<sql.Statement> = [
      record(1, `{"kind":"merge","into":2,"pairing":[1,2]}`),
      "update question set merged_into = 2, pairing = array[1, 2], is_locked = true where id = 1",
    ]
    survivor: sql.Statement = "update question set is_locked = true where id = 2"
    passage: sql.Statement = "update passage set is_locked = true"
    expect refusal(merge + [survivor]) == "merge_locks_the_survivors_passage"
    expect refusal(merge + [passage]) == "duplicate_follows_survivor"
    expect refusal(merge + [survivor, passage]) is none
  })
}

test "the database refuses to delete a paper, a question or a passage" {
  with_server(() => {
    _ = new_passage()
    _ = sat_paper([(new_question(capital, 1), [3, 1, 2])])
    _ = new_question(capital, 1)

    expect refusal(["delete from item", "delete from paper"]) == "paper_is_never_deleted"
    expect refusal(["delete from question where id = 2"]) == "question_is_never_deleted"
    expect refusal(["delete from passage"]) == "passage_is_never_deleted"
  })
}

test "the database refuses to change or lose an answer or a mark" {
  with_server(() => {
    _ = board.load(sat_paper([(new_question(capital, 1), [3, 1, 2])]), ["ann A"])
    expect refusal(["update script set picks = array[1]"]) == "script_only_changes_its_name"
    expect refusal(["update script set nfc_name = 'bo'"]) == "script_only_changes_its_name"
    expect refusal(["update mark set marks = 1"]) == "mark_is_never_updated"
    expect refusal(["delete from mark"]) == "mark_is_never_deleted"
    expect refusal(["delete from script"]) == "mark_script_id_fkey"
  })
}

test "the database refuses a correction that stops halfway" {
  with_server(() => {
    for _ in 0..3 { _ = new_question(capital, 1) }
    _ = board.apply(board.merge(1, 2))
    _ = board.new_paper([(3, [1, 2, 3])])

    expect refusal(["update question set key = 2 where id = 2"]) == "duplicate_follows_survivor"
    expect refusal(["update question set is_withdrawn = true where id = 2"])
      == "duplicate_follows_survivor"
    expect refusal(["update question set pairing = array[1, 2, 2] where id = 1"])
      == "duplicate_follows_survivor"
    expect refusal(["update question set is_withdrawn = true where id = 3"])
      == "future_paper_has_none_withdrawn"
    expect refusal(["insert into item values (1, 2, 1, array[1, 2, 3])"])
      == "future_paper_has_none_merged"
    expect refusal([record(2, to_key_2), "update question set key = 2 where id in (1, 2)"]) is none
  })
}

test "the database refuses any change to a stored correction, or to its list of papers" {
  with_server(() => {
    for _ in 0..2 { _ = sat_paper([(new_question(capital, 1), [3, 1, 2])]) }
    _ = board.apply(board.withdraw(new_question(capital, 1)))
    made = board.apply(board.rekey(1, 2))

    expect refusal(["update correction set reason = 'None'"]) == "correction_is_never_updated"
    expect refusal(["delete from correction where id = 1"]) == "correction_is_never_deleted"
    expect refusal(["update touched_paper set paper_id = 2"]) == "touched_paper_is_never_updated"
    expect refusal(["delete from touched_paper"]) == "touched_paper_is_never_deleted"
    expect refusal([touch(2)]) == "past_correction_gains_no_paper"
    expect chief().get("/corrections/2").body == made.body
  })
}

test "the database refuses a correction that leaves a paper out of its report" {
  with_server(() => {
    for _ in 0..3 { _ = sat_paper([(new_question(capital, 1), [3, 1, 2])]) }
    _ = board.apply(board.merge(1, 2))

    for paper in [1, 2] {
      expect refusal([record(2, withdrawal), touch(paper)]) == "correction_lists_every_paper"
    }

    expect refusal([record(2, withdrawal), touch(1), touch(2)]) is none
  })
}

test "the database refuses a new key, a withdrawal or a merge that no correction records" {
  with_server(() => {
    _ = sat_paper([(new_question(capital, 1), [3, 1, 2])])
    for _ in 0..2 { _ = new_question(capital, 1) }

    // An earlier correction to the same key doesn't count.
    for key in [2, 1] { _ = board.apply(board.rekey(1, key)) }
    rekey: sql.Statement = "update question set key = 2 where id = 1"
    expect refusal([rekey]) == "locked_key_needs_a_correction"
    expect refusal([record(1, withdrawal), touch(1), rekey]) == "locked_key_needs_a_correction"
    expect refusal([record(1, to_key_2), touch(1), rekey]) is none

    withdraw: sql.Statement = "update question set is_withdrawn = true where id = 1"
    expect refusal([withdraw]) == "withdrawal_needs_a_correction"
    expect refusal([record(1, withdrawal), touch(1), withdraw]) is none

    merge: sql.Statement =
      "update question set merged_into = 3, pairing = array[1, 3, 2] where id = 2"
    expect refusal(["update question set is_locked = true"]) is none
    expect refusal([merge]) == "merge_needs_a_correction"
    expect refusal([record(2, `{"kind":"merge","into":3,"pairing":[1,2,3]}`), merge])
      == "merge_needs_a_correction"
    expect refusal([record(2, `{"kind":"merge","into":3,"pairing":[1,3,2]}`), merge]) is none
  })
}

test "the database refuses to undo or alter a withdrawal or a merge" {
  with_server(() => {
    for _ in 0..5 { _ = new_question(capital, 1) }
    for body in [board.merge(1, 2), board.merge(3, 4), board.withdraw(5)] { _ = board.apply(body) }

    expect refusal(["update question set is_withdrawn = false"]) == "withdrawal_is_final"
    expect refusal(["update question set merged_into = null"]) == "merge_is_final"
    expect refusal(["update question set merged_into = 4 where id = 1"]) == "merge_is_final"
    expect refusal(["update question set pairing = array[1, 3, 2] where id = 1"])
      == "merge_is_final"
  })
}

const rescoring_rule: Text = "new_key_rescores_every_script"

// Gives a script its next marks, from the latest correction.
fn remark(script: Int, marks: Int, out_of: Int) -> sql.Statement {
  """
    insert into mark (script_id, version, marks, out_of, correction_id)
    select {script}, max(version) + 1, {marks}, {out_of}, (select max(id) from correction)
    from mark where script_id = {script}
    """
}

test "the database refuses a new key or a withdrawal that leaves a script marked as it was" {
  with_server(() => {
    (duplicate, survivor) = (new_question(capital, 1), new_question(capital, 1))
    other = new_question(["yes", "no"], 1)
    _ = board.load(sat_paper([(other, [1, 2]), (duplicate, [3, 1, 2])]), ["ann AC"])
    _ = board.load(sat_paper([(survivor, [1, 2, 3])]), ["bo A"])
    _ = board.apply(board.merge(duplicate, survivor))

    is_rekey = each(true, false)
    change: List<sql.Statement> = if is_rekey {
      [record(survivor, to_key_2), "update question set key = 2 where id <= 2"]
    } else {
      [record(survivor, withdrawal), "update question set is_withdrawn = true where id <= 2"]
    }

    made = change + [touch(1), touch(2)]
    ann = if is_rekey { remark(1, 2, 2) } else { remark(1, 1, 1) }
    bo = if is_rekey { remark(2, 0, 1) } else { remark(2, 0, 0) }
    expect refusal(made) == rescoring_rule
    expect refusal(made + [ann]) == rescoring_rule
    expect refusal(made + [bo]) == rescoring_rule

    // These give one of them new marks, but by the old key.
    expect refusal(made + [remark(1, 1, 2), bo]) == rescoring_rule
    expect refusal(made + [ann, remark(2, 1, 1)]) == rescoring_rule
    expect refusal(made + [ann, bo]) is none
  })
}

test "the database refuses a rescoring that misses the last of many scripts" {
  with_server(() => {
    sheets = List.filled_by(101, at => "c{at} -")
    paper = sat_paper([(new_question(capital, 1), [1, 2, 3])])
    _ = board.load(paper, sheets.map(sheet => sheet[..]))

    var made: List<sql.Statement> = [record(1, to_key_2), touch(1), "update question set key = 2"]
    for script in 1..=100 { made.push(remark(script, 0, 1)) }
    expect refusal(made) == rescoring_rule
    expect refusal(made + [remark(101, 0, 1)]) is none
  })
}

test "a new key that doesn't wait its turn still can't miss a script that's being loaded" {
  with_server(() => {
    paper = sat_paper([(new_question(capital, 1), [1, 2, 3])])
    succeeded = board.overlap(
      () => board.load(paper, ["ann B"]).status() == 201,
      () => refusal([record(1, to_key_2), touch(paper), "update question set key = 2"]) is none,
    )

    expect succeeded[0]
    expect board.results(paper) == [if succeeded[1] { "ann 1/1 A" } else { "ann 0/1 U" }]
  })
}

test "the database refuses any change to a publication, or to its results" {
  with_server(() => {
    made = board.publish(board.loaded_class_paper())
    _ = board.load(1, ["di AABB"])

    expect refusal(["update publication set made_at = now()"]) == "publication_is_never_updated"
    expect refusal(["update published_result set grade = 'pass'"])
      == "published_result_is_never_updated"
    expect refusal(["delete from published_result"]) == "published_result_is_never_deleted"
    expect refusal(["delete from published_result", "delete from publication"])
      == "publication_is_never_deleted"
    expect refusal(["insert into published_result values (1, 4, null, 'pass')"])
      == "past_publication_gains_no_result"
    expect chief().get("/publications/1").body == made.body
  })
}

fn regrade(script: Int, grade: Text?) -> sql.Statement {
  """
    insert into mark (script_id, version, marks, out_of, grade)
    select {script}, max(version) + 1, 0, 4, {grade} from mark where script_id = {script}
    """
}

test "the database refuses a mark whose grade is lower than the last published one" {
  with_server(() => {
    _ = board.publish(board.loaded_class_paper())
    _ = board.load(1, ["di AABB"])

    // Bo was told pass, and di nothing.
    rule = "published_grade_is_never_lowered"
    lower: List<Text?> = ["fail", "unheard of", none]
    for grade in lower { expect refusal([regrade(2, grade)]) == rule }
    for grade in ["merit", "pass", "merit"] { expect refusal([regrade(2, grade)]) is none }
    expect refusal([regrade(4, "fail")]) is none

    _ = board.publish(1)
    expect refusal([regrade(2, "pass")]) == rule
  })
}

fn rename(script: Int, name: Str) -> sql.Statement {
  "update script set candidate = {name}, nfc_name = {name} where id = {script}"
}

test "the database lets a script be given a name that's free, and changed in no other way" {
  with_server(() => {
    _ = board.loaded_class_paper()
    _ = sat_paper([(1, [2, 1])])

    others: List<sql.Statement> = [
      "update script set candidate = 'di', nfc_name = 'di', picks = array[1] where id = 1",
      "update script set candidate = 'di', nfc_name = 'di', paper_id = 2 where id = 1",
      "update script set candidate = 'bo', nfc_name = 'bo', spelling_number = 2 where id = 1",
    ]
    for other in others { expect refusal([other]) == "script_only_changes_its_name" }
    expect refusal([rename(1, "bo")]) == "one_script_each"
    expect refusal([rename(1, "di")]) is none

    expect refusal(["update former_name set candidate = 'ed'"]) == "former_name_is_never_updated"
    expect refusal(["delete from former_name"]) == "former_name_is_never_deleted"
  })
}

test "the database refuses a renaming that leaves the old name's other scripts with no number 1" {
  with_server(() => {
    _ = board.loaded_class_paper()
    from_before_nfc: sql.Statement = """
      insert into script (paper_id, candidate, nfc_name, spelling_number, picks)
      values (1, 'ann', 'ann', 2, array[1, 1, 1, 1])
      """
    expect refusal([from_before_nfc]) is none

    expect refusal([rename(1, "di")]) == "name_keeps_a_first_script"
    expect refusal([rename(1, "di"), "update script set spelling_number = 1 where id = 4"]) is none
  })
}

test "a new name that doesn't wait its turn still can't change a report or a publication" {
  with_server(() => {
    paper = board.loaded_class_paper()
    (path, body, made_at) = each(
      ("/corrections", board.rekey(1, 2), "/corrections/1"),
      ("/papers/1/publish", board.confirmation(board.results_edition(paper)), "/publications/1"),
    )
    replies = board.overlap(
      () => chief().post(path, body),
      () => {
        expect refusal([rename(1, "di")]) is none
        chief().get("/scripts/1")
      },
    )

    expect replies[1].text_at("candidate") == "di"
    if replies[0].status() == 201 {
      expect chief().get(made_at).body == replies[0].body
    } else {
      expect path != "/corrections" and replies[0].text_at("code") == "stale_results"
    }
  })
}
