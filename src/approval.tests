// Edits and corrections that come between the chief examiner's look at a paper and its taking.
import json { Json }
import keys
import server/scenarios
import ./board { apply, chief, expect_conflict, take_with, with_server }

with scenarios, Keys, keys.KeyChecks = board.fake_keys()

test "a new pass mark needs approving again, but no reprint" {
  with_server(() => {
    (paper, al) = (board.future_example_paper(), board.hire("al", :author))
    (edition, approved) = (board.edition(paper), board.approval(paper))
    expect al.put("/papers/{paper}", board.example_body(50)).status() == 200
    expect board.approval(paper) == approved

    saved = al.put("/papers/{paper}", board.example_body(5))
    expect board.edition(paper) == edition
    expect_conflict(take_with(paper, approved), "stale_scheme")
    expect chief().get("/papers/{paper}").json_at("is_taken") == "false"

    scheme_edition = saved.text_at("scheme_edition")
    for (name, value) in [("edition", edition), ("scheme_edition", scheme_edition)] {
      expect take_with(paper, json.object().put(name, value).finish()).status() == 400
    }

    both = json.object().put("edition", edition).put("scheme_edition", scheme_edition).finish()
    expect take_with(paper, both).status() == 204
  })
}

test "so does a new key, whether it's from an author or a correction" {
  with_server(() => {
    (paper, al) = (board.future_example_paper(), board.hire("al", :author))
    (edition, first) = (board.edition(paper), board.approval(paper))
    expect al.put("/questions/1", board.question_body(board.capital, 2)).status() == 200
    expect_conflict(take_with(paper, first), "stale_scheme")
    expect board.edition(paper) == edition

    second = board.approval(paper)
    expect apply(board.rekey(1, 3)).status() == 201
    expect_conflict(take_with(paper, second), "stale_scheme")
    expect board.edition(paper) == edition

    retitled = board.example_body(50).replace("Geography", "Logic")
    expect al.put("/papers/{paper}", retitled).status() == 200
    expect_conflict(take_with(paper, second), "stale_edition")
  })
}

test "the reply to a new paper has its scheme's edition, which no reply to a scorer has" {
  with_server(() => {
    body = board.paper_body([(board.new_question(board.capital, 1), [3, 1, 2])])
    scheme_edition = chief().post("/papers", body).text_at("scheme_edition")
    expect scheme_edition == board.scheme_edition(1)

    board.take_paper(1)
    _ = board.open(1)
    sam = board.hire("sam", :scorer)
    expect not sam.post("/papers/1/scripts", board.batch(["ann B"])).contains(scheme_edition)
    for path in ["/papers", "/papers/1", "/papers/1/scheme", "/papers/1/scripts", "/scripts/1"] {
      expect not sam.get(path).contains(scheme_edition)
    }
  })
}

// ## Generated changes

// Questions 1 and 2 are on the paper, and 3 is a duplicate of 2.
type Question = Int where 1 <= it <= 3
type Key = Int where 1 <= it <= 2
type PassMark = Int where 1 <= it <= 100
type PassGrade = pass | merit

type Change =
  | save_unchanged
  | set_boundary(PassGrade, PassMark)
  | reverse_questions
  | reverse_choices
  | edit_key(Question, Key)
  | rekey(Question, Key)
  | merge
  | withdraw

data Item is Json { question_id: Int, choice_order: List<Int> }

// Some are refused, such as an edit to a question that has been corrected.
fn make(change: Change) {
  scheme = chief().get("/papers/1/scheme")
  var boundaries = scheme.json_at("paper.boundaries")
  var items = json.decode<List<Item>>(scheme.json_at("items"))
  match change {
    :save_unchanged => {}
    :set_boundary(grade, percent) => {
      pass = json.object().put("grade", grade.name).put("percent", percent).finish()
      boundaries = "[" + pass + `,{"grade":"fail","percent":0}]`
    }
    :reverse_questions => items.reverse()
    :reverse_choices => items[0].choice_order.reverse()
    :edit_key(question, key) => {
      choices: [Str] = if question == 1 { board.capital } else { ["yes", "no"] }
      _ = chief().put("/questions/{question}", board.question_body(choices, key))
    }
    :rekey(question, key) => _ = apply(board.rekey(question, key))
    :merge => _ = apply(board.merge(2, 3))
    :withdraw => _ = apply(board.withdraw(1))
  }

  if change is :edit_key(_, _) | :rekey(_, _) | :merge | :withdraw { return }
  body = board.paper_body(items.map(item => (item.question_id, item.choice_order)), boundaries)
  expect chief().put("/papers/1", body).status() == 200
}

data Look {
  booklet: Text,
  boundaries: Text,
  key_letters: Text,
  scheme_edition: Text,
  approval: Text,
}

fn look() -> Look {
  Look {
    booklet: chief().get("/papers/1").json_at("booklet"),
    boundaries: chief().get("/papers/1/scheme").json_at("paper.boundaries"),
    key_letters: board.key_letters(1),
    scheme_edition: board.scheme_edition(1),
    approval: board.approval(1),
  }
}

test "an approval stands exactly while the booklet, the boundaries and the keys are as they were" (
  changes: [Change; 6],
) {
  set_time_limit(5m)
  with_server(() => {
    paper = board.future_example_paper()
    _ = board.new_question(["yes", "no"], 1)
    var looks: List<Look> = [look()]
    for change in changes {
      make(change)
      now = look()
      for seen in looks {
        is_marked_alike = seen.boundaries == now.boundaries and seen.key_letters == now.key_letters
        expect (seen.scheme_edition == now.scheme_edition) == is_marked_alike
        if seen.booklet != now.booklet {
          expect_conflict(take_with(paper, seen.approval), "stale_edition")
        } else if not is_marked_alike {
          expect_conflict(take_with(paper, seen.approval), "stale_scheme")
        } else {
          expect seen.approval == now.approval
        }
      }

      looks.push_unique(now)
    }

    board.take_paper(paper)
  })
}
