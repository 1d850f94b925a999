// Handing out tokens, and ending them.
import keys
import server/scenarios
import ./board { capital, chief, hire, new_question, passage_body, with_server }
import ./every_route { writes_to_the_bank }

with scenarios, Keys, keys.KeyChecks = board.fake_keys()

test "only the chief examiner hands out tokens, and a new token ends the last one" {
  with_server(() => {
    ann = hire("ann", :author)
    expect ann.post("/passages", passage_body()).status() == 201
    expect ann.post("/accounts/2/token", "").status() == 403
    expect chief().post("/accounts/2/token", "").status() == 201
    expect ann.post("/passages", passage_body()).status() == 401
  })
}

test "no write gets its turn once its token has been ended" {
  with_server(() => {
    dismissed = hire("di", :chief)
    (method, path, body, _, _) = each(writes_to_the_bank())
    correction = board.unrelated_correction()
    reply = board.behind_a_stalled(
      () => board.apply(correction),
      () => dismissed.call(method, path, body),
      () => { expect chief().post("/accounts/2/token", "").status() == 201 },
    )
    expect reply.status() == 401
  })
}

test "a withdrawal that's waiting for its turn is refused once its token has been ended" {
  with_server(() => {
    (dismissed, question) = (hire("di", :chief), new_question(capital, 1))
    correction = board.unrelated_correction()
    withdrawal = board.behind_a_stalled(
      () => board.apply(correction),
      () => dismissed.post("/corrections", board.withdraw(question)),
      () => { expect chief().post("/accounts/2/token", "").status() == 201 },
    )

    expect withdrawal.status() == 401
    expect chief().get("/questions/{question}").json_at("is_withdrawn") == "false"
  })
}

test "a chief examiner's token can be ended during their own correction, which still finishes" {
  with_server(() => {
    board.loaded_capital_paper()
    di = hire("di", :chief)
    next = board.behind_a_stalled(
      () => di.post("/corrections", board.rekey(1, 2)),
      () => di.post("/corrections", board.withdraw(1)),
      () => { expect chief().post("/accounts/2/token", "").status() == 201 },
    )
    expect next.status() == 401
  })
}

test "a chief examiner can't keep their access by renewing a token as it's being ended" {
  with_server(() => {
    dismissed = hire("di", :chief)
    replies = board.overlap(
      () => chief().post("/accounts/2/token", ""),
      () => dismissed.post("/accounts/2/token", ""),
    )

    expect board.with_token("successor", replies[0].text_at("token")).get("/papers").status() == 200
  })
}
