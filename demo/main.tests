import system { FakeLog, FakeStdout }

test "the demo prints, parses and refuses what it says it does" {
  var stdout = FakeStdout.new()
  code = with Console = edit stdout, Log = FakeLog.new() { main() }
  expect code == 0
  expect stdout.out.utf8_lossy().lines() == [
    `Refused: "n" could continue the branch profile with the field author (part 0.1.1)`
      + ` or start the literal "new" in the branch sign_up (part 0.3.0)`,
    "/users/Zo%C3%AB/posts/42/page/2",
    "Not printed: route.profile.author must be a segment"
      + ` that isn't empty, "." or ".." and has no slash, backslash or NUL`,
    "/ is the home page, at /",
    "/users/bob is bob's profile, at /users/bob",
    "/users/mary-ann/posts/007 is post 7 by mary-ann, at /users/mary-ann/posts/7",
    `/users/bob/posts/7.html isn't a route: at byte 18, expected "/page/" or the end of the text`,
    "",
    `Refused: "_" could continue the option dilution (part 6) or start the literal "_" (part 7.0)`,
    "Well B7 has liver, with dapi and gfp",
    "20270106_B07_left%20kidney+dapi+gfp.tiff",
    "Not printed: column must be 2 digits from 1 to 12",
  ]
}
