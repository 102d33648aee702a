fn refusal(text: Str) -> Text {
  _ = parse(text) catch e {
    return e.problems.map(problem => problem.describe()).join("\n")
  }

  "accepted"
}

test "a maintenance branch has its own lineage" {
  releases = parse("# Main\n1.0\r\n2.0 follows 1.0\n\n  1.0.1\tfollows 1.0  # Old\n2.1 follows 2.0")
  expect releases.all.map(release => release.name) == ["1.0", "2.0", "1.0.1", "2.1"]
  expect releases.find("1.0.1") == 2 and releases.find("3.0") is none
  expect releases.lineage(0) == [0]
  expect releases.lineage(2) == [0, 2]
  expect releases.lineage(3) == [0, 1, 3]
  expect releases.common_ancestor(2, 3) == 0 and releases.common_ancestor(3, 1) == 1
}

test "a history has one start and no cycles" {
  expect refusal("# Nothing yet\n") == "releases.txt: it lists no releases"
  expect refusal("1\n2") == "releases.txt:2: say which release 2 follows"
  expect refusal("1\n2 follows 2") == "releases.txt:2: 2 isn't listed above this line"
  expect refusal("1\n2 follows 1\n1 follows 2") == "releases.txt:3: 1 is listed twice"
  expect refusal("1\n2 after 1") == "releases.txt:2: expected a line such as \"1.1 follows 1.0\""
}

test "a release follows just one other" {
  expect refusal("1\n2 follows 1\n3 follows 1, 2")
    == "releases.txt:3: expected a line such as \"1.1 follows 1.0\""
  expect refusal("1\n2 follows 1\n3 follows 1\n3 follows 2") == "releases.txt:4: 3 is listed twice"
}

test "a release's name can't lead out of a folder" {
  expect refusal("v2.0-rc_1+7") == "accepted"
  expect refusal(each("..", "a/b", "-1", "1,2"))
    == "releases.txt:1: a release's name is a letter or digit, and then those or . - _ +"
}
