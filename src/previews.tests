// Edits that come between the chief examiner's preview of a correction and its making.
import json { Json }
import keys
import server/scenarios
import ./board {
  apply, chief, expect_conflict, merge, new_passage, new_question, passage_body, preview,
  question_body, questions_edition, rekey, with_edition, with_server,
}

with scenarios, Keys, keys.KeyChecks = board.fake_keys()

const stopped: [Str] = ["Paris.", "Lyon.", "Nice."]
const swapped: [Str] = ["Paris.", "Nice.", "Lyon."]

test "a given pairing isn't applied to choices that an author has moved since its preview" {
  with_server(() => {
    board.loaded_capital_paper()
    (survivor, al) = (new_question(stopped, 1), board.hire("al", :author))
    body = merge(1, survivor, [1, 2, 3])
    previewed = preview(body)
    expect al.put("/questions/{survivor}", question_body(swapped, 1)).status() == 200

    unconfirmed = apply(body)
    expect unconfirmed.status() == 400 and unconfirmed.text_at("field") == "questions_edition"
    confirmed = with_edition(body, previewed.text_at("questions_edition"))
    expect_conflict(apply(confirmed), "stale_questions")
    expect chief().get("/corrections").int_at("items.size") == 0
    expect chief().get("/questions/{survivor}").json_at("is_locked") == "false"

    expect al.put("/questions/{survivor}", question_body(stopped, 1)).status() == 200
    expect board.load(1, ["cy A"]).status() == 201
    made = apply(confirmed)
    expect made.status() == 201 and made.int_at("papers.0.candidates") == 3
  })
}

test "a new key may confirm its preview too, and needn't" {
  with_server(() => {
    _ = new_passage("The car is red")
    _ = new_question(["red", "blue"], 1, passage: 1)
    confirmed = board.previewed(rekey(1, 2))
    expect chief().put("/passages/1", passage_body("The car is blue")).status() == 200

    expect_conflict(apply(confirmed), "stale_questions")
    expect apply(rekey(1, 2)).status() == 201
    expect_conflict(apply(confirmed), "same_key")
  })
}

test "other refusals come before a missing or a stale edition, and a preview ignores it" {
  with_server(() => {
    for choices in [board.capital, stopped, board.capital] { _ = new_question(choices, 1) }
    _ = apply(board.withdraw(new_question(stopped, 1)))
    for body in [
      merge(1, 3, [1, 3, 2]),
      merge(1, 2, [2, 1, 3]),
      merge(1, 4, [1, 2, 3]),
      merge(1, 1, [1, 2, 3]),
      merge(1, 99, [1, 2, 3]),
      rekey(1, 4),
    ] {
      refusal = preview(body)
      expect refusal.status() is 400 | 409
      expect apply(body).body == refusal.body
        and apply(with_edition(body, "old")).body == refusal.body
    }

    body = merge(1, 2, [1, 2, 3])
    expect preview(with_edition(body, "old")).body == preview(body).body
  })
}

// ## Generated edits

// Question 1 is the one that's corrected, 2 is its survivor, and 3 has no part in it.
type Question = Int where 1 <= it <= 3
type Passage = Int where 1 <= it <= 2

// Each is undone by being made again.
type Edit =
  | stem(Question)
  | swap_choices(Question)
  | pad_choice(Question)
  | key(Question)
  | passage(Question, Passage)
  | title(Passage)
  | text(Passage)

data Draft is Json { stem: Text, choices: List<Text>, key: Int, passage_id: Int? = none }
data PassageDraft is Json { title: Text, text: Text }

fn stored<T: Json + Owned>(path: Str) -> T { json.decode<T>(chief().get(path).body) }

fn toggle_space(edit text: Text) { text = text.strip_suffix(" ") else "{text} " }

fn revise<T: Json + Owned>(path: Str, change: fn(edit T)) {
  var draft = stored<T>(path)
  change(edit draft)
  expect chief().put(path, json.encode(draft)).status() == 200
}

fn make(wanted: Edit) {
  match wanted {
    :stem(id) => revise<Draft>("/questions/{id}", draft => toggle_space(edit draft.stem))
    :swap_choices(id) => revise<Draft>("/questions/{id}", draft => draft.choices.swap(1, 2))
    :pad_choice(id) =>
      revise<Draft>("/questions/{id}", draft => toggle_space(edit draft.choices[0]))
    :key(id) => revise<Draft>("/questions/{id}", draft => draft.key = 3 - draft.key)
    :passage(id, passage) => revise<Draft>("/questions/{id}", draft => {
      draft.passage_id = if draft.passage_id == passage { none } else { passage }
    })
    :title(id) => revise<PassageDraft>("/passages/{id}", draft => toggle_space(edit draft.title))
    :text(id) => revise<PassageDraft>("/passages/{id}", draft => toggle_space(edit draft.text))
  }
}

type Kind = rekey | withdraw | merge_by_pairing

// Nothing but its edition can have this refused.
fn allowed(kind: Kind) -> Text {
  keys_agree = stored<Draft>("/questions/1").key == stored<Draft>("/questions/2").key
  match kind {
    :rekey => rekey(1, 3)
    :withdraw => board.withdraw(1)
    :merge_by_pairing => merge(1, 2, if keys_agree { [1, 2, 3] } else { [2, 1, 3] })
  }
}

// All that the chief examiner would read to check the correction.
fn reading(kind: Kind) -> Text {
  var text = ""
  for id in 1..=(if kind is :merge_by_pairing { 2 } else { 1 }) {
    draft = stored<Draft>("/questions/{id}")
    text.add(json.encode(Draft { ..copy draft, passage_id: none }))
    if draft.passage_id is some(passage) {
      text.add(json.encode(stored<PassageDraft>("/passages/{passage}")))
    }
  }

  text
}

test "a preview stands exactly while its questions and their passages read as they did" (
  kind: Kind,
  edits: [Edit; 6],
) {
  set_time_limit(5m)
  with_server(() => {
    for _ in 0..2 { _ = new_passage("Paris is one") }

    for choices in [board.capital, stopped, stopped] { _ = new_question(choices, 1) }
    for id in 1..=2 { make(:passage(id, id)) }

    var previews = Map<Text, Text>()
    previews[reading(kind)] = questions_edition(allowed(kind))
    for wanted in edits {
      make(wanted)
      (now, body) = (reading(kind), allowed(kind))
      if kind is :merge_by_pairing { expect apply(body).status() == 400 }

      edition = questions_edition(body)
      for seen, its_edition in previews {
        expect (seen == now) == (its_edition == edition)
        if seen != now {
          expect_conflict(apply(with_edition(body, its_edition)), "stale_questions")
        }
      }

      previews[now] = edition
    }

    expect apply(board.previewed(allowed(kind))).status() == 201
  })
}
