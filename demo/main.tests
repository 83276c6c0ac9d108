import system { FakeLog, FakeStdout }

test "the demo prints, parses and refuses what it says it does" {
  var stdout = FakeStdout.new()
  code = with Console = edit stdout, Log = FakeLog.new() { main() }
  expect code == 0
  expect stdout.out.utf8_lossy().lines() == [
    "/users/Zo%C3%AB%2FB/posts/42/page/2",
    "/users/mary-ann/posts/007 is post 7 by mary-ann, at /users/mary-ann/posts/7",
    `/users/bob/posts/7.html isn't a post: at byte 18, expected "/page/" or the end of the text`,
    "",
    `Refused: "_" could continue the option dilution (part 6) or start the literal "_" (part 7.0)`,
    "Well B7 has liver, with dapi and gfp",
    "20270106_B07_left%20kidney+dapi+gfp.tiff",
    "Not printed: column must be 2 digits from 1 to 12",
  ]
}
