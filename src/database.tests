// The database keeps these rules by itself, so these tests go around the routes.
import keys
import server/scenarios
import ./board { capital, chief, is_refused, new_question, taken_paper, with_server }

with scenarios, Keys, keys.KeyChecks = board.fake_keys()

test "the database refuses any change to what a taken paper printed" {
  with_server(() => {
    _ = chief().post("/passages", `{"title":"Tides","text":"The moon"}`)
    _ = chief().post("/questions", `{"stem":"Which?","choices":["a","b"],"key":1,"passage_id":1}`)
    _ = taken_paper([(1, [2, 1])])
    _ = new_question(capital, 1)

    expect not is_refused("update question set stem = 'What?' where id = 2")
    expect is_refused("update question set stem = 'What?' where id = 1")
    expect is_refused("update question set choices = array['b', 'a'] where id = 1")
    expect is_refused("update question set passage_id = null where id = 1")
    expect is_refused("update question set is_locked = false where id = 1")
    expect is_refused("update passage set text = 'The sun'")
    expect is_refused("update paper set is_taken = false")
    expect is_refused("update item set number = 2")
    expect is_refused("insert into item values (1, 2, 2, array[1, 2, 3])")
    expect is_refused("delete from item")
  })
}

test "the database refuses to change or lose an answer or a mark" {
  with_server(() => {
    _ = board.load(taken_paper([(new_question(capital, 1), [3, 1, 2])]), ["ann A"])
    expect is_refused("update script set picks = array[1]")
    expect is_refused("update mark set marks = 1")
    expect is_refused("delete from mark")
    expect is_refused("delete from script")
  })
}

test "the database refuses a correction that stops halfway" {
  with_server(() => {
    for _ in 0..3 { _ = new_question(capital, 1) }
    _ = board.apply(board.merge(1, 2))
    _ = board.new_paper([(3, [1, 2, 3])])

    expect is_refused("update question set key = 2 where id = 2")
    expect is_refused("update question set is_withdrawn = true where id = 2")
    expect is_refused("update question set pairing = array[1, 2, 2] where id = 1")
    expect is_refused("update question set is_withdrawn = true where id = 3")
    expect is_refused("insert into item values (1, 2, 1, array[1, 2, 3])")
    expect not is_refused("update question set key = 2 where id in (1, 2)")
  })
}
