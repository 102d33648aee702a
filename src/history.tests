import ./samples { messages, sample }

// Lists a release's fixes and features. A feature is shown with the fragment that added it.
fn contents(texts: [Str], release: Str) -> Text {
  history = History.new(sample(texts))
  version =
    history.state_at(history.project.releases.find(release) else panic("no release")).version
  features =
    version.names.map((feature, name) => "{history.project.fragments[feature].name}={name}")
  (version.fixes.keys() + features).sorted().join(" ")
}

fn refusals(texts: [Str]) -> List<Text> {
  _ = History.new(sample(texts)) catch e { return messages(e) }
  []
}

test "a release has its own changes and its ancestors', and no other branch's" {
  texts = [
    "adds: x; releases: 1",
    "renames: x -> y; releases: 2",
    "fixes: #1; releases: 1.1, 3",
    "removes: y; releases: 4",
  ]
  expect contents(texts, "1.2") == "#1 a=x"
  expect contents(texts, "2") == "a=y"
  expect contents(texts, "3") == "#1 a=y"
  expect contents(texts, "5") == "#1"
}

test "within a release, a fragment waits for the ones that it needs" {
  expect contents(
    ["renames: y -> z; releases: 1", "renames: x -> y; releases: 1", "adds: x; releases: 1"],
    "1",
  ) == "c=z"
  expect contents(
    ["adds: x; releases: 1", "adds: x; releases: 2", "renames: x -> y; releases: 2"],
    "2",
  ) == "a=y b=x"
}

test "a fragment may list releases that inherit it anyway" {
  texts = [
    "adds: x; releases: 1 2 3",
    "renames: x -> y; releases: 2 3",
    "fixes: #1; releases: 1 2 3",
  ]
  expect contents(texts, "3") == "#1 a=y"
}

test "fragments that don't fit are refused, on any branch" {
  expect refusals(["adds: x; releases: 2", "removes: x; releases: 3, 1.2"])
    == ["b.md: in 1.2, no feature is called `x`"]
  expect refusals(["adds: x; releases: 1", "adds: x; releases: 5"])
    == ["b.md: in 5, there's already a feature called `x`"]
  expect refusals(["adds: x; releases: 1", "adds: y; releases: 1", "renames: x -> y; releases: 2"])
    == ["c.md: in 2, there's already a feature called `y`"]
  expect refusals(["fixes: #1; releases: 1", "fixes: #1; releases: 1.1"])
    == ["b.md: in 1.1, another fragment already fixes #1"]
}

test "each kind of change can be undone, and made again by undoing the undo" {
  (change, changed) = each(
    ("adds: y", "a=x b=y"),
    ("renames: x -> y", "a=y"),
    ("removes: x", ""),
    ("fixes: #1", "#1 a=x"),
  )
  second = "{change}; releases: 2"
  texts = [
    "adds: x; releases: 1",
    second[..],
    "undoes: b; releases: 3",
    "undoes: c; releases: 4",
    "undoes: d; releases: 5",
  ]
  expect ["2", "3", "4", "5"].map(release => contents(texts, release))
    == [changed, "a=x", changed, "a=x"]
}

test "an undone change lands again in a later release that it lists" {
  texts = ["fixes: #1; releases: 1, 3", "undoes: a; releases: 2"]
  expect contents(texts, "2") == "" and contents(texts, "3") == "#1"
}

test "an undo waits for its target in the same release" {
  expect contents(["undoes: b; releases: 1", "adds: x; releases: 1"], "1") == ""
  expect contents(["undoes: b; releases: 2 3", "adds: x; releases: 1 2 3"], "3") == ""
}

test "a renamed feature can be reverted, and comes back under its last name" {
  texts = [
    "adds: x; releases: 1",
    "renames: x -> y; releases: 2",
    "undoes: a; releases: 3",
    "undoes: c; releases: 4",
  ]
  expect contents(texts, "3") == "" and contents(texts, "4") == "a=y"
}

test "an undo that makes no sense is refused" {
  expect refusals(["undoes: z; releases: 1"]) == ["a.md: there's no fragment called z"]
  expect refusals(["fixes: #1; releases: 2", "undoes: a; releases: 1.1"])
    == ["b.md: in 1.1, a isn't there to undo"]
  expect refusals(["undoes: a; releases: 1"]) == ["a.md: in 1, a isn't there to undo"]
  expect refusals(["undoes: b; releases: 1", "undoes: a; releases:"])
    == ["a.md: in 1, b isn't there to undo"]
  expect refusals(["adds: x; releases: 1", "removes: x; releases: 2", "undoes: a; releases: 3"])
    == ["c.md: in 3, the feature is already gone"]
  expect refusals([
    "adds: x; releases: 1",
    "renames: x -> y; releases: 2",
    "renames: y -> z; releases: 3",
    "undoes: b; releases: 4",
  ]) == ["d.md: in 4, `y` has since been renamed or removed"]
  expect refusals([
    "adds: x; releases: 1",
    "removes: x; releases: 2",
    "adds: x; releases: 3",
    "undoes: b; releases: 4",
  ]) == ["d.md: in 4, there's already a feature called `x`"]
}

test "an undo that would do nothing is refused" {
  expect refusals(["fixes: #1; releases: 1", "undoes: a; releases: 2", "undoes: a; releases: 3"])
    == ["c.md: in 3, a is already undone"]
  expect refusals(["fixes: #1; releases: 1 3", "undoes: a; releases: 2", "undoes: b; releases: 4"])
    == ["c.md: in 4, a is already back"]
}

test "a second undo isn't lost to the return that came before it" {
  back = "undoes: b; releases: {each("4", "3 4")}"
  texts = ["fixes: #1; releases: 1", "undoes: a; releases: 2", "undoes: a; releases: 4", back[..]]
  expect contents(texts, "4") == ""
}

test "a change isn't made again to another feature that took the name" {
  (listed, last, file) =
    each(("2", "undoes: c; releases: 5", "f"), ("2 5", "fixes: #1; releases:", "b"))
  change = "{each("removes: x", "renames: x -> z")}; releases: {listed}"
  expect refusals([
    "adds: x; releases: 1",
    change[..],
    "undoes: b; releases: 3",
    "renames: x -> y; releases: 4",
    "adds: x; releases: 4",
    last,
  ]) == ["{file}.md: in 5, `x` has since passed to another feature"]
}

test "listing a change again doesn't silently fail to bring it back" {
  reason = "in 3, it can't be made a second time: undo what reversed it instead"
  expect refusals(["adds: x; releases: 1, 3", "removes: x; releases: 2"]) == ["a.md: {reason}"]
  expect refusals([
    "adds: x; releases: 1",
    "renames: x -> y; releases: 1, 3",
    "renames: y -> x; releases: 2",
  ]) == ["b.md: {reason}"]
}

test "a backported fix may name its feature as either branch does" {
  fix = "fixes: #1; in: {each("x", "y")}; releases: {each("1.1, 3", "3")}"
  expect History.new(sample([
    "adds: x; releases: 1",
    "renames: x -> y; releases: 2",
    fix[..],
  ])).scopes == Map.of_pairs([(2, 0)])
}

test "a fix whose feature is unclear is refused" {
  expect refusals(["fixes: #1; in: x; releases: 1"])
    == ["a.md: \"in:\" names no feature in its releases"]
  expect refusals(["adds: x; releases: 2", "fixes: #1; in: x; releases: 1.1, 3"])
    == ["b.md: 1.1 never had the feature that it fixes"]
  expect refusals([
    "adds: x; releases: 1",
    "renames: x -> y; releases: 2",
    "adds: x; releases: 3",
    "fixes: #1; in: x; releases: 1.1, 3",
  ]) == ["d.md: \"in:\" names different features in its releases"]
}
