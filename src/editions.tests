import keys
import server/scenarios
import ./board { with_server }

with scenarios, Keys, keys.KeyChecks = board.fake_keys()

test "the editions that earlier builds handed out still stand" {
  with_server(() => {
    board.loaded_capital_paper()
    expect board.edition(1) == "f9ae110482832688285f97789f882e0f9ddd6324f12348e4272f725d1da2d312"
    expect board.scheme_edition(1)
      == "3f12ab7aa85ab5631b2c6327c45db544a732443ce07cab2601b52c1f7fa6fb4c"
    expect board.results_edition(1)
      == "c99489e409fd929a62f62ebea8342b5b7a96308c8f38ecb8a30d5747a0dd0bd4"
    expect board.questions_edition(board.rekey(1, 2))
      == "5fa3e8a3e799b39aa9d3c27bd625025f5bbe2fb41aa4e98ea309c3345dd4aac0"
  })
}
