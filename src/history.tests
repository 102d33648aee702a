import ./samples { messages, sample }

// Lists a release's fixes and features. A feature is shown with the fragment that added it.
fn contents(texts: [Str], release: Str) -> Text {
  history = History.new(sample(texts))
  version =
    history.state_at(history.project.releases.find(release) else panic("no release")).version
  features =
    version.names.map((feature, name) => "{history.project.fragments[feature].name}={name}")
  (version.fixes.keys() + features).sorted().join(" ")
}

fn refusals(texts: [Str]) -> List<Text> {
  _ = History.new(sample(texts)) catch e { return messages(e) }
  []
}

test "a release has its own changes and its ancestors', and no other branch's" {
  texts = [
    "adds: x; releases: 1",
    "renames: x -> y; releases: 2",
    "fixes: #1; releases: 1.1, 3",
    "removes: y; releases: 4",
  ]
  expect contents(texts, "1.2") == "#1 a=x"
  expect contents(texts, "2") == "a=y"
  expect contents(texts, "3") == "#1 a=y"
  expect contents(texts, "5") == "#1"
}

test "within a release, a fragment waits for the ones that it needs" {
  expect contents(
    ["renames: y -> z; releases: 1", "renames: x -> y; releases: 1", "adds: x; releases: 1"],
    "1",
  ) == "c=z"
  expect contents(
    ["adds: x; releases: 1", "adds: x; releases: 2", "renames: x -> y; releases: 2"],
    "2",
  ) == "a=y b=x"
}

test "a fragment may list releases that inherit it anyway" {
  texts = [
    "adds: x; releases: 1 2 3",
    "renames: x -> y; releases: 2 3",
    "fixes: #1; releases: 1 2 3",
  ]
  expect contents(texts, "3") == "#1 a=y"
}

test "fragments that don't fit are refused, on any branch" {
  expect refusals(["adds: x; releases: 2", "removes: x; releases: 3, 1.2"])
    == ["b.md: in 1.2, no feature is called `x`"]
  expect refusals(["adds: x; releases: 1", "adds: x; releases: 5"])
    == ["b.md: in 5, there's already a feature called `x`"]
  expect refusals(["adds: x; releases: 1", "adds: y; releases: 1", "renames: x -> y; releases: 2"])
    == ["c.md: in 2, there's already a feature called `y`"]
  expect refusals(["fixes: #1; releases: 1", "fixes: #1; releases: 1.1"])
    == ["b.md: in 1.1, another fragment already fixes #1"]
}
