// Generated edits and corrections come between the chief examiner's look at a paper and its taking.
import json { Json }
import keys
import server/scenarios
import ./board { apply, chief, with_server }

with scenarios, Keys, keys.KeyChecks = board.fake_keys()

// Questions 1 and 2 are on the paper, and 3 is a duplicate of 2.
type Question = Int where 1 <= it <= 3
type Key = Int where 1 <= it <= 2
type PassMark = Int where 1 <= it <= 100
type PassGrade = pass | merit

type Change =
  | save_unchanged
  | set_boundary(PassGrade, PassMark)
  | reverse_questions
  | reverse_choices
  | edit_key(Question, Key)
  | rekey(Question, Key)
  | merge
  | withdraw

data Item is Json { question_id: Int, choice_order: List<Int> }

// Some are refused, such as an edit to a question that has been corrected.
fn make(change: Change) {
  scheme = chief().get("/papers/1/scheme")
  var boundaries = scheme.json_at("paper.boundaries")
  var items = json.decode<List<Item>>(scheme.json_at("items"))
  match change {
    :save_unchanged => {}
    :set_boundary(grade, percent) => {
      pass = json.object().put("grade", grade.name).put("percent", percent).finish()
      boundaries = "[" + pass + `,{"grade":"fail","percent":0}]`
    }
    :reverse_questions => items.reverse()
    :reverse_choices => items[0].choice_order.reverse()
    :edit_key(question, key) => {
      choices: [Str] = if question == 1 { board.capital } else { ["yes", "no"] }
      _ = chief().put("/questions/{question}", board.question_body(choices, key))
    }
    :rekey(question, key) => _ = apply(board.rekey(question, key))
    :merge => _ = apply(board.merge(2, 3))
    :withdraw => _ = apply(board.withdraw(1))
  }

  if change is :edit_key(_, _) | :rekey(_, _) | :merge | :withdraw { return }
  body = board.paper_body(items.map(item => (item.question_id, item.choice_order)), boundaries)
  expect chief().put("/papers/1", body).status() == 200
}

data Look { booklet: Text, boundaries: Text, key_letters: Text, approval: Text }

fn look() -> Look {
  Look {
    booklet: chief().get("/papers/1").json_at("booklet"),
    boundaries: chief().get("/papers/1/scheme").json_at("paper.boundaries"),
    key_letters: board.key_letters(1),
    approval: board.approval(1),
  }
}

test "an approval stands exactly while the booklet, the boundaries and the keys are as they were" (
  changes: [Change; 6],
) {
  set_time_limit(5m)
  with_server(() => {
    paper = board.example_paper()
    _ = board.new_question(["yes", "no"], 1)
    var looks: List<Look> = [look()]
    for change in changes {
      make(change)
      now = look()
      for seen in looks {
        if seen.booklet != now.booklet {
          expect board.take_with(paper, seen.approval).text_at("code") == "stale_edition"
        } else if seen.boundaries != now.boundaries or seen.key_letters != now.key_letters {
          refusal = board.take_with(paper, seen.approval)
          expect refusal.status() == 409 and refusal.text_at("code") == "stale_scheme"
        } else {
          expect seen.approval == now.approval
        }
      }

      looks.push_unique(now)
    }

    board.take_paper(paper)
  })
}
