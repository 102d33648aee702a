import ./samples { entries, handover_steps, steps }

pub const not_carried = "It came in 1.1, and never reached the version that you're moving to."

test "a fix that was reverted is lost, with the reason" {
  texts = [
    "fixes: #1; releases: 2; ; Fix.",
    "undoes: a; releases: 3; ; Slow.",
    "fixes: #1; releases: 1.1; ; Backport.",
    "fixes: #1; releases: 4; ; Better.",
  ]
  expect entries(texts, "2", "3") == ["lost #1 / Fix. / Reverted in 3. / Slow."]
  expect entries(texts, "1.1", "3") == ["lost #1 / Backport. / Reverted in 3. / Slow."]
  expect entries(texts, "1", "3") == [] and entries(texts, "2", "4") == []
  expect entries(texts, "1", "4") == ["fixed #1 / Better."]
}

test "renames fold together, and work that came and went is dropped" {
  texts = [
    "adds: x; releases: 2; ; New.",
    "renames: x -> y; releases: 3; ; To y.",
    "renames: y -> z; releases: 4; ; From y.",
    "removes: z; releases: 5; ; Unused.",
  ]
  expect entries(texts, "2", "3") == ["renamed x y / To y."]
  expect entries(texts, "2", "4") == ["renamed x z"]
  expect entries(texts, "4", "2") == ["renamed z x"]
  expect entries(texts, "1", "4") == ["added z / New."]
  expect entries(texts, "2", "5") == ["removed x / Unused."]
  expect entries(texts, "1", "5") == []
}

test "a feature that's only on the starting branch is removed" {
  expect entries(["adds: x; releases: 1.1"], "1.2", "2") == ["removed x / {not_carried}"]
}

test "two fragments that add one name make two features" {
  texts = ["adds: x; releases: 1.1", "adds: x; releases: 2"]
  expect entries(texts, "1.1", "2") == ["removed x / {not_carried}", "added x"]
}

test "an undo is only explained to those whom it affects" {
  redone = [
    "adds: x; releases: 2; ; New.",
    "undoes: a; releases: 3; ; Broken.",
    "undoes: b; releases: 4; ; Back.",
  ]
  expect entries(redone, "2", "3") == ["removed x / Reverted in 3. / Broken."]
  expect entries(redone, "3", "4") == ["added x / New. / Back."]
  expect entries(redone, "1", "4") == ["added x / New."]
  expect entries(redone, "2", "4") == []

  restored = [
    "adds: x; releases: 1; ; New.",
    "removes: x; releases: 2",
    "undoes: b; releases: 3; ; Missed.",
  ]
  expect entries(restored, "2", "3") == ["added x / New. / Restored in 3. / Missed."]
  expect entries(restored, "1", "3") == []
}

test "a fix comes and goes with its feature" {
  texts = [
    "adds: x; releases: 2",
    "fixes: #1; in: x; releases: 3",
    "renames: x -> y; releases: 4",
    "removes: y; releases: 5",
  ]
  expect entries(texts, "2", "4") == ["renamed x y", "fixed #1"]
  expect entries(texts, "1", "5") == []
  expect entries(texts, each("2", "3"), "5") == ["removed x"]
}

test "a lost fix is called out even if its feature goes too" {
  texts = ["adds: x; releases: 1", "fixes: #1; in: x; releases: 1.1", "removes: x; releases: 2"]
  expect entries(texts, "1.1", "2") == ["removed x", "lost #1 / {not_carried}"]
}

test "an undo names the feature of the fix that it undoes, whatever a backport says" {
  texts = [
    "adds: x; releases: 1",
    "fixes: #1; releases: 1.1",
    "fixes: #1; in: x; releases: 2",
    `undoes: c; releases: 3; ; It slowed {new-name}.`,
  ]
  expect entries(texts, "1.1", "3") == ["lost #1 / Reverted in 3. / It slowed x."]
}

test "a removal is news if it took another feature on the reader's branch" {
  texts = [
    "adds: x; releases: 1",
    "renames: x -> y; releases: 1.1",
    "adds: x; releases: 1.1",
    `removes: x; releases: 1.2, 2; step: Drop {old-name}.`,
  ]
  expect steps(texts, "1.2", "2") == ["Drop y."]
}

test "the oldest feature or fix is listed first" {
  texts = [
    "adds: w; releases: 2",
    "fixes: #1; releases: 2",
    "adds: x; releases: 2",
    "fixes: #2; releases: 2",
    "adds: y; releases: 2",
    "removes: w; releases: 2",
  ]
  (from, to) = each(("1", "2"), ("2", "1"))
  expect entries(texts, from, to).map(entry => copy entry.words().list()[1])
    == ["#1", "x", "#2", "y"]
}

test "only a name that's spelled out, and is in neither version, brings back the renames" {
  (step, expected) = each(
    ("Edit t.conf.", "x to t. Edit t.conf. t to z."),
    (`Copy t into {old-name}/{new-name}.`, "x to t. Copy t into t/t. t to z."),
    ("Edit x, y and z in it.", "x to z. Edit x, y and z in it."),
  )
  fix = "fixes: #1; in: z; step: {step}"
  expect handover_steps(["renames: x -> t", fix[..], "renames: t -> z"]).join(" ") == expected
}

test "a name from before my version isn't one in between" {
  texts = [
    "adds: w; releases: 1",
    "renames: w -> x; releases: 1",
    `renames: x -> y; releases: 2; step: {old-name} to {new-name}.`,
    "fixes: #1; in: y; releases: 2; step: Delete w.",
    `renames: y -> z; releases: 3; step: {old-name} to {new-name}.`,
  ]
  expect steps(texts, "1", "3") == ["x to z.", "Delete w."]
}

test "a round trip has its steps if a fix spells out its name, and still has no entry" {
  texts = [
    "adds: x; releases: 1",
    `renames: x -> t; releases: 2; step: {old-name} to {new-name}.`,
    "fixes: #1; in: t; releases: 2; step: Edit t.",
    `renames: t -> x; releases: 3; step: {old-name} to {new-name}.`,
    `renames: x -> z; releases: 4; step: {old-name} to {new-name}.; ; To {new-name}.`,
  ]
  expect steps(texts, "1", "3") == ["x to t.", "Edit t.", "t to x."]
  expect entries(texts, "1", "3") == ["fixed #1"]
  expect steps(texts, "1", "4") == ["x to t.", "Edit t.", "t to x.", "x to z."]
  expect entries(texts, "1", "4") == ["renamed x z / To z.", "fixed #1"]
}
