import ./samples { messages, sample }

fn refusals(texts: [Str]) -> List<Text> {
  _ = sample(texts) catch e { return messages(e) }
  []
}

test "each release knows the fragments that list it" {
  listed =
    sample(["adds: x; releases: 2", "fixes: #1; releases: 2 1.1", "adds: y; releases:"]).listed
  expect listed == [[], [0, 1], [1], [], [], [], []]
}

test "the mistakes in all of the fragments are reported together" {
  expect refusals(["adds:", "adds: x; releases:", "fixes:"])
    == ["a.md:1: \"adds:\" has nothing after it", "c.md:1: \"fixes:\" has nothing after it"]
  expect refusals(["adds: x; releases: 9", "adds: y; releases: 1, 2, 1"])
    == ["a.md: 9 isn't in releases.txt", "b.md: it lists 1 twice"]
}
