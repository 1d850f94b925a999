// Edits that come between the chief examiner's preview of a correction and its making.
import json
import keys
import server/scenarios
import ./board {
  apply, chief, expect_conflict, merge, new_question, preview, question_body, questions_edition,
  rekey, with_edition, with_server,
}

with scenarios, Keys, keys.KeyChecks = board.fake_keys()

const stopped: [Str] = ["Paris.", "Lyon.", "Nice."]
const swapped: [Str] = ["Paris.", "Nice.", "Lyon."]

test "a given pairing isn't applied to choices that an author has moved since its preview" {
  with_server(() => {
    board.capital_paper()
    (survivor, al) = (new_question(stopped, 1), board.hire("al", :author))
    body = merge(1, survivor, [1, 2, 3])
    previewed = preview(body)
    expect al.put("/questions/{survivor}", question_body(swapped, 1)).status() == 200

    unconfirmed = apply(body)
    expect unconfirmed.status() == 400 and unconfirmed.text_at("field") == "questions_edition"
    confirmed = with_edition(body, previewed.text_at("questions_edition"))
    expect_conflict(apply(confirmed), "stale_questions")
    expect chief().get("/corrections").int_at("items.size") == 0
    expect chief().get("/questions/{survivor}").json_at("is_locked") == "false"

    expect al.put("/questions/{survivor}", question_body(stopped, 1)).status() == 200
    expect board.load(1, ["cy A"]).status() == 201
    made = apply(confirmed)
    expect made.status() == 201 and made.int_at("papers.0.candidates") == 3
  })
}

test "a new key may confirm its preview too, and needn't" {
  with_server(() => {
    _ = chief().post("/passages", `{"title":"Cars","text":"The car is red"}`)
    _ = chief()
      .post("/questions", `{"stem":"Which?","choices":["red","blue"],"key":1,"passage_id":1}`)
    confirmed = with_edition(rekey(1, 2), questions_edition(rekey(1, 2)))
    expect chief().put("/passages/1", `{"title":"Cars","text":"The car is blue"}`).status() == 200

    expect_conflict(apply(confirmed), "stale_questions")
    expect apply(rekey(1, 2)).status() == 201
    expect_conflict(apply(confirmed), "same_key")
  })
}

test "other refusals come before a missing or a stale edition, and a preview ignores it" {
  with_server(() => {
    for choices in [board.capital, stopped, board.capital] { _ = new_question(choices, 1) }
    _ = apply(board.withdraw(new_question(stopped, 1)))
    for body in [
      merge(1, 3, [1, 3, 2]),
      merge(1, 2, [2, 1, 3]),
      merge(1, 4, [1, 2, 3]),
      merge(1, 1, [1, 2, 3]),
      merge(1, 99, [1, 2, 3]),
      rekey(1, 4),
    ] {
      refusal = preview(body)
      expect refusal.status() is 400 | 409
      expect apply(body).body == refusal.body
        and apply(with_edition(body, "old")).body == refusal.body
    }

    body = merge(1, 2, [1, 2, 3])
    expect preview(with_edition(body, "old")).body == preview(body).body
  })
}
