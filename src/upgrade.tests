// The server starts on rows from before papers were opened, and before names were compared in NFC.
import keys
import sql
import tasks
import server/db { Schema }
import server/scenarios
import server/test_db
import ./board { chief, expect_conflict, load, passage_body, rename, search }
import ./database
import ./main

with scenarios, Keys, keys.KeyChecks = board.fake_keys()

// The last of these is passage_is_never_deleted.
const earlier_steps = 42

// Paper 1 has been taken, and paper 2 is a future one.
const earlier_rows: [Sql] = [
  """
    insert into question (stem, choices, key, is_locked) values
      ('Which?', array['Paris', 'Lyon', 'Nice'], 1, true), ('Which?', array['yes', 'no'], 1, true)
    """,
  """
    insert into paper (title, boundaries)
    select 'Geography', jsonb_build_array(
      jsonb_build_object('grade', 'pass', 'percent', 50),
      jsonb_build_object('grade', 'fail', 'percent', 0))
    from generate_series(1, 2)
    """,
  "insert into item values (1, 1, 1, array[3, 1, 2]), (1, 2, 2, array[1, 2]), (2, 1, 2, array[2, 1])",
  "update paper set is_taken = true where id = 1",
  """
    insert into script (paper_id, candidate, picks) values
      (1, 'Jos\u{e9}', array[1, 2]), (1, 'Jose\u{301}', array[1, 2]), (1, 'Zoe\u{308}', array[3, 2]),
      (1, '\u{feff}ann', array[3, 2]), (1, '\u{16d67}\u{16d67}', array[3, 2]),
      (1, '\u{ac00}\u{11a7}', array[3, 2])
    """,
  """
    insert into mark (script_id, marks, out_of, grade)
    select id, (id <= 2)::int, 2, case when id <= 2 then 'pass' else 'fail' end from script
    """,
]

fn after_upgrading(scene: fn()) {
  test_db.run(main.main, database.Migrations.steps[..earlier_steps], inserts: earlier_rows, scene)
}

test "a paper that was taken before the upgrade is open, and one that's taken later isn't" {
  after_upgrading(() => {
    board.take_paper(2)
    listed = board.hire("sam", :scorer).get("/papers")
    expect listed.int_at("items.size") == 1 and listed.int_at("items.0.id") == 1
    expect listed.json_at("items.0.is_open") == "true"
  })
}

test "scripts from before the upgrade all stay, are found and rescored, and aren't loaded again" {
  after_upgrading(() => {
    expect search(1, "Jos\u{e9}") == ["Jos\u{e9}", "Jose\u{301}"]
    expect search(1, "Zo\u{eb}") == ["Zoe\u{308}"]
    expect search(1, "\u{feff}ann") == ["\u{feff}ann"]
    for name in ["Zo\u{eb}", "Jos\u{e9}", "Jose\u{301}"] {
      refusal = load(1, ["{name} BB"])
      expect_conflict(refusal, "already_loaded")
    }

    expect board.report_lines(board.apply(board.rekey(1, 2))) == [
      "paper 1 rescored [1] of 6",
      "Jos\u{e9} 1/2 pass -> 0/2 fail",
      "Jose\u{301} 1/2 pass -> 0/2 fail",
    ]
  })
}

test "nothing from before the upgrade counts as published, and each old script can be" {
  after_upgrading(() => {
    expect chief().get("/scripts/1").json_at("published_grade") == "null"
    expect board.pending(1).size == 6 and board.publish(1).status() == 201
    expect board.report_lines(board.apply(board.rekey(1, 2)))
      == ["paper 1 rescored [1] of 6, 2 held"]
    expect board.history(2) == ["1/2 pass", "0/2 pass (fail)"]
  })
}

test "a name with two scripts from before the upgrade is free only once both are renamed" {
  after_upgrading(() => {
    (first, second) = each((1, 2), (2, 1))
    expect rename(first, "Joe").status() == 200
    for name in ["Joe", "Jos\u{e9}", "Jose\u{301}"] {
      expect_conflict(load(1, ["{name} BB"]), "already_loaded")
      expect_conflict(rename(3, name), "already_loaded")
    }

    expect_conflict(rename(first, "Jos\u{e9}"), "already_loaded")
    expect rename(second, "Jo").status() == 200
    expect_conflict(load(1, ["Jo BB"]), "already_loaded")
    expect load(1, ["Jos\u{e9} BB"]).status() == 201
  })
}

test "a script that shares its name may be sent its own spelling, but not the other's" {
  after_upgrading(() => {
    before = test_db.read_rows()
    for at, name in ["Jos\u{e9}", "Jose\u{301}"] {
      expect rename(1 + at, name).text_at("candidate") == name
      expect_conflict(rename(2 - at, name), "already_loaded")
    }

    expect test_db.read_rows() == before
  })
}

test "a name that would now be refused can be mended, but not sent again" {
  after_upgrading(() => {
    expect rename(4, "\u{feff}ann").status() == 400
    expect rename(4, "ann").status() == 200 and search(1, "ann") == ["ann"]
  })
}

// Postgres 15 doesn't join the first pair, and drops the second's last letter.
test "a name from before the upgrade has the NFC that a load would give it" {
  after_upgrading(() => {
    expect_conflict(load(1, ["\u{16d68} BB"]), "already_loaded")
    expect load(1, ["\u{ac00} BB"]).status() == 201
  })
}

// There are several reads' worth, and each candidate's two spellings are in different ones.
const many_scripts: Sql = """
  insert into script (paper_id, candidate, picks)
  select 1, spelling || number, array[1, 1]
  from unnest(array['\u{e9}', 'e\u{301}']) spelling, generate_series(1, 510) number
  order by spelling
  """

test "two servers that upgrade at once reach every script between them" {
  set_time_limit(2m)
  steps = database.Migrations.steps[..earlier_steps]
  test_db.run(main.main, steps, autostart: false, inserts: earlier_rows + [many_scripts], () => {
    with db.Pool = db.new_pool() {
      var opened = test_db.of_scene()
      opened.migrate<database.Migrations>()
      with db.Db = opened { _ = tasks.map_index(2, _ => add_nfc_names()) }
    }

    expect test_db.rows("select id from script where nfc_name is null").is_empty()
    expect test_db.rows("select id from script where spelling_number = 2").size == 511
  })
}

// Each question has a passage of its own. Question 1 was merged into 2, and later 2 into 3.
// Question 4 has only had a new key.
const earlier_merges: [Sql] = [
  "insert into passage (title, text) select 'Earlier', 'Its words' from generate_series(1, 4)",
  """
    insert into question (passage_id, stem, choices, key, is_locked)
    select id, 'Which?', array['yes', 'no'], 1, true from passage order by id
    """,
  """
    insert into correction (question_id, change, previous_key, reason, made_by) values
      (1, '\{"kind":"merge","into":2,"pairing":[1,2]}', 1, 'An appeal', 1),
      (2, '\{"kind":"merge","into":3,"pairing":[1,2]}', 1, 'An appeal', 1),
      (4, '\{"kind":"rekey","key":1}', 2, 'An appeal', 1)
    """,
  "update question set merged_into = 2, pairing = array[1, 2] where id = 1",
  "update question set merged_into = 3, pairing = array[1, 2] where id in (1, 2)",
]

test "an upgrade locks the passage of each past survivor, even one that was merged in its turn" {
  test_db.run(
    main.main,
    database.Migrations.steps[..earlier_steps],
    inserts: earlier_merges,
    () => {
      for passage in 1..=4 {
        edited = chief().put("/passages/{passage}", passage_body("The sun"))
        if passage is 2 | 3 {
          expect_conflict(edited, "locked")
          expect chief().get("/passages/{passage}").json_at("is_locked") == "true"
        } else {
          expect edited.status() == 200
        }
      }
    },
  )
}
