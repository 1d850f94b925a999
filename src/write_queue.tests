// What goes on while writes wait for a correction or a publication.
import keys
import tasks
import server/db { Schema }
import server/scenarios
import server/test_db
import ./board {
  capital, chief, hire, load, new_question, passage_body, results, sat_paper, with_server,
}
import ./database
import ./every_route { routes, writes_to_the_bank }
import ./main

with scenarios, Keys, keys.KeyChecks = board.fake_keys()

test "marks can be read while many loads wait for a correction" {
  with_server(() => {
    paper = sat_paper([(new_question(capital, 1), [3, 1, 2])])
    _ = load(paper, ["ann B"])
    correction = board.unrelated_correction()
    statuses = board.behind_a_stalled(
      () => board.apply(correction),
      () => tasks.map_index(20, i => load(paper, ["c{i} B"]).status()),
      () => { expect results(paper) == ["ann 1/1 A"] },
    )

    expect statuses.all(status => status == 201)
  })
}

test "however many writes wait for a correction, every other route still answers" {
  set_time_limit(2m)
  with_server(() => {
    (method, path, body, _, _) = each(writes_to_the_bank())
    var others = routes.filter(route => route.0 == "GET").map(route => (route.0, route.1, Text("")))
    others.push(("POST", "/corrections/preview", board.withdraw(1)))
    others.push(("POST", "/accounts", `{"name":"di","role":"chief"}`))
    others.push(("POST", "/accounts/1/token", ""))

    correction = board.unrelated_correction()
    statuses = board.behind_a_stalled(
      () => board.apply(correction),
      () => tasks.map_index(20, _ => chief().call(method, path, body).status()),
      () => {
        replies = tasks.map(others, other => chief().call(other.0, other.1, other.2))
        expect replies.all(reply => reply.status() is 200 | 201 | 404)
      },
    )
    expect statuses.all(status => status < 500)
  })
}

const least_pool = 5

test "with the least pool, a correction holds up neither a read nor the ending of a token" {
  board.with_pool(least_pool, () => {
    board.loaded_capital_paper()
    al = hire("al", :author)
    statuses = board.behind_a_stalled(
      () => board.apply(board.rekey(1, 2)),
      () => tasks.map_index(12, _ => al.post("/passages", passage_body()).status()),
      () => {
        expect chief().get("/scripts/1").status() == 200
        expect chief().post("/accounts/2/token", "").status() == 201
      },
    )
    expect statuses == List.filled(12, 401)
  })
}

// The accounts are those of whoever made the long write, of those who wait, and of the admin.
test "at any SQL_POOL, no read and no write to an account waits for a correction or a publication" {
  set_time_limit(2m)
  board.with_pool(each(least_pool, least_pool + 1, 16), () => {
    (maker, waiter) = (hire("di", :chief), hire("ed", :chief))
    writes = writes_to_the_bank()
    (path, body) = each(
      ("/corrections", board.rekey(1, 2)),
      ("/corrections", board.withdraw(1)),
      ("/corrections", board.merge(1, new_question(capital, 1))),
      ("/papers/1/publish", board.confirmation(board.results_edition(1))),
    )

    statuses = board.behind_a_stalled(
      () => maker.post(path, body),
      () => tasks.map(writes, write => waiter.call(write.0, write.1, write.2).status()),
      () => {
        for (method, route, _) in routes {
          if method == "GET" { expect chief().get(route).status() is 200 | 404 }
        }

        expect board.preview(board.withdraw(1)).status() == 200
        expect chief().post("/accounts", `{"name":"flo","role":"chief"}`).status() == 201
        for id in 1..=3 {
          expect chief().post("/accounts/{id}/token", "").status() == 201
        }
      },
    )
    expect statuses == List.filled(writes.size, 401)
  })
}

test "the server won't start with less than the least pool, and says what that is" {
  settings = "SQL_POOL={each(0..least_pool)}"
  test_db.run(main.main, database.Migrations.steps, autostart: false, settings: [settings], () => {
    server = scenarios.start_command("")
    expect server.wait_for_exit(10s) == 2
    expect server.stderr().contains("SQL_POOL") and server.stderr().contains(" {least_pool} ")
  })
}
