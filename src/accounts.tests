import keys
import server/scenarios
import ./board { capital, chief, hire, new_question, with_server }

with scenarios, Keys, keys.KeyChecks = board.fake_keys()

test "a withdrawal that's waiting for its turn is refused once its token has been ended" {
  with_server(() => {
    (dismissed, question) = (hire("di", :chief), new_question(capital, 1))
    correction = board.unrelated_correction()
    withdrawal = board.behind_a_stalled(
      () => board.apply(correction),
      () => dismissed.post("/corrections", board.withdraw(question)),
      () => { expect chief().post("/accounts/2/token", "").status() == 201 },
    )

    expect withdrawal.status() == 401
    expect chief().get("/questions/{question}").json_at("is_withdrawn") == "false"
  })
}

test "a chief examiner can't keep their access by renewing a token as it's being ended" {
  with_server(() => {
    dismissed = hire("di", :chief)
    replies = board.overlap(
      () => chief().post("/accounts/2/token", ""),
      () => dismissed.post("/accounts/2/token", ""),
    )

    expect board.with_token("successor", replies[0].text_at("token")).get("/papers").status() == 200
  })
}
