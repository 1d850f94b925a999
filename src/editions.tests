import keys
import server/scenarios
import ./board { with_server }

with scenarios, Keys, keys.KeyChecks = board.fake_keys()

test "the editions that earlier builds handed out still stand" {
  with_server(() => {
    board.loaded_capital_paper()
    expect board.edition(1) == "f9ae110482832688285f97789f882e0f9ddd6324f12348e4272f725d1da2d312"
    expect board.scheme_edition(1)
      == "3f12ab7aa85ab5631b2c6327c45db544a732443ce07cab2601b52c1f7fa6fb4c"
    expect board.results_edition(1)
      == "c99489e409fd929a62f62ebea8342b5b7a96308c8f38ecb8a30d5747a0dd0bd4"
    expect board.questions_edition(board.rekey(1, 2))
      == "5fa3e8a3e799b39aa9d3c27bd625025f5bbe2fb41aa4e98ea309c3345dd4aac0"
  })
}

// These are the SHA-256 of nothing, and of "[0,1,…,9999][10000]".
test "so do those of an empty list, and of one that's hashed in pieces" {
  expect of_long_list(List<Int>())
    == "e3b0c44298fc1c149afbf4c8996fb92427ae41e4649b934ca495991b7852b855"
  expect of_long_list(List.filled_by(10_001, at => at))
    == "772df2503b0222f18ab4840d5438f3221aa3524466addb0f3dc70e432eba9f48"
}
