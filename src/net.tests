fn version_with(features: [(FeatureId, Str)], bugs: [Str]) -> Version {
  var built = Version.new()
  for (feature, name) in features { built.set_name(feature, name) }
  for index, bug in bugs { built.fix(bug, index) }
  built
}

test "each kind of difference is found, and what's the same is left out" {
  start = version_with([(0, "kept"), (1, "gone"), (2, "before")], ["shared", "backport"])
  target = version_with([(0, "kept"), (2, "after"), (3, "new")], ["recent", "shared"])
  expected: List<Difference> = [
    :lost("backport"),
    :removed(1, "gone"),
    :renamed(2, "before", "after"),
    :added(3, "new"),
    :fixed("recent"),
  ]
  expect between(start, target, Map()) == Set.of(expected)
  expect between(start, start, Map()).is_empty()
}

test "a feature isn't its name" {
  start = version_with([(0, "x"), (1, "y"), (2, "z")], [])
  target = version_with([(0, "y"), (1, "x"), (3, "z")], [])
  expected: List<Difference> = [
    :renamed(0, "x", "y"),
    :renamed(1, "y", "x"),
    :removed(2, "z"),
    :added(3, "z"),
  ]
  expect between(start, target, Map()) == Set.of(expected)
}
