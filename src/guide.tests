import ./samples { entries, handover_steps, steps }

pub const not_carried = "It came in 1.1, and never reached the version that you're moving to."

test "a fix that was reverted is lost, with the reason" {
  texts = [
    "fixes: #1; releases: 2; ; Fix.",
    "undoes: a; releases: 3; ; Slow.",
    "fixes: #1; releases: 1.1; ; Backport.",
    "fixes: #1; releases: 4; ; Better.",
  ]
  expect entries(texts, "2", "3") == ["lost #1 / Fix. / Reverted in 3. / Slow."]
  expect entries(texts, "1.1", "3") == ["lost #1 / Backport. / Reverted in 3. / Slow."]
  expect entries(texts, "1", "3") == [] and entries(texts, "2", "4") == []
  expect entries(texts, "1", "4") == ["fixed #1 / Better."]
}

test "renames fold together, and work that came and went is dropped" {
  texts = [
    "adds: x; releases: 2; ; New.",
    "renames: x -> y; releases: 3; ; To y.",
    "renames: y -> z; releases: 4; ; From y.",
    "removes: z; releases: 5; ; Unused.",
  ]
  expect entries(texts, "2", "3") == ["renamed x y / To y."]
  expect entries(texts, "2", "4") == ["renamed x z"]
  expect entries(texts, "4", "2") == ["renamed z x"]
  expect entries(texts, "1", "4") == ["added z / New."]
  expect entries(texts, "2", "5") == ["removed x / Unused."]
  expect entries(texts, "1", "5") == []
}

test "a feature that's only on the starting branch is removed" {
  expect entries(["adds: x; releases: 1.1"], "1.2", "2") == ["removed x / {not_carried}"]
}

test "two fragments that add one name make two features" {
  texts = ["adds: x; releases: 1.1", "adds: x; releases: 2"]
  expect entries(texts, "1.1", "2") == ["removed x / {not_carried}", "added x"]
}

test "an undo is only explained to those whom it affects" {
  redone = [
    "adds: x; releases: 2; ; New.",
    "undoes: a; releases: 3; ; Broken.",
    "undoes: b; releases: 4; ; Back.",
  ]
  expect entries(redone, "2", "3") == ["removed x / Reverted in 3. / Broken."]
  expect entries(redone, "3", "4") == ["added x / New. / Back."]
  expect entries(redone, "1", "4") == ["added x / New."]
  expect entries(redone, "2", "4") == []

  restored = [
    "adds: x; releases: 1; ; New.",
    "removes: x; releases: 2",
    "undoes: b; releases: 3; ; Missed.",
  ]
  expect entries(restored, "2", "3") == ["added x / New. / Restored in 3. / Missed."]
  expect entries(restored, "1", "3") == []
}

test "a fix comes and goes with its feature" {
  texts = [
    "adds: x; releases: 2",
    "fixes: #1; in: x; releases: 3",
    "renames: x -> y; releases: 4",
    "removes: y; releases: 5",
  ]
  expect entries(texts, "2", "4") == ["renamed x y", "fixed #1"]
  expect entries(texts, "1", "5") == []
  expect entries(texts, each("2", "3"), "5") == ["removed x"]
}

test "a lost fix is called out even if its feature goes too" {
  texts = ["adds: x; releases: 1", "fixes: #1; in: x; releases: 1.1", "removes: x; releases: 2"]
  expect entries(texts, "1.1", "2") == ["removed x", "lost #1 / {not_carried}"]
}

test "an undo names the feature of the fix that it undoes, whatever a backport says" {
  texts = [
    "adds: x; releases: 1",
    "fixes: #1; releases: 1.1",
    "fixes: #1; in: x; releases: 2",
    `undoes: c; releases: 3; ; It slowed {new-name}.`,
  ]
  expect entries(texts, "1.1", "3") == ["lost #1 / Reverted in 3. / It slowed x."]
}

test "a step waits until the name that it uses is free, and no longer" {
  expect handover_steps([
    "renames: x -> t",
    "fixes: #1; step: Before.",
    "renames: y -> z",
    "fixes: #2; step: After.",
    "renames: t -> y",
  ]) == ["Before.", "y to z.", "x to y.", "After."]
  expect handover_steps(["renames: y -> t", "renames: x -> y", "removes: t"])
    == ["Drop y.", "x to y."]
  expect handover_steps([
    "adds: t",
    "fixes: #1; in: t; step: Mend.",
    "renames: x -> z; step: Call it z.",
    "renames: t -> x",
  ]) == ["Call it z.", "Set up x.", "Mend."]
  expect handover_steps(["renames: x -> t", "undoes: b; step: No y.", "renames: t -> y"])
    == ["No y.", "x to y."]
}

test "a step doesn't wait for one that has no use for the name" {
  expect handover_steps(["renames: y -> t", "adds: y", "removes: t; step: Copy it into y."])
    == ["Set up y.", "Copy it into y."]
  expect handover_steps(["renames: y -> t", "adds: y", "removes: t; step: Copy t into y."])
    == ["y to t.", "Set up y.", "Copy t into y."]
}

test "features that trade names go through a spare one" {
  trade: List<Str> = ["renames: x -> t", "renames: y -> x", "renames: t -> y"]
  expect handover_steps(trade) == ["x to t.", "y to x.", "t to y."]
  expect handover_steps(trade + ["adds: t"])
    == ["x to t_tmp.", "y to x.", "t_tmp to y.", "Set up t."]
}

test "a trade whose steps spell out the names keeps its order" {
  trade: List<Str> = [
    "renames: x -> t; step: One.",
    "renames: y -> x; step: Two.",
    "renames: t -> y; step: Three.",
  ]
  expect handover_steps(trade) == ["One.", "Two.", "Three."]
  expect handover_steps([`fixes: #1; in: y; step: Mend {new-name}.`] + trade)
    == ["Mend y.", "One.", "Two.", "Three."]
}

test "a spare name isn't one that the reader has, will get, or meets in another step" {
  (from_x, from_y, from_t) = (
    `renames: x -> t; releases: 3; step: {old-name} to {new-name}.`,
    `renames: y -> x; releases: 3; step: {old-name} to {new-name}.`,
    `renames: t -> y; releases: 3; step: Check {old-name}, {new-name}.`,
  )
  others: List<Str> = match each(0..3) {
    0 => ["adds: t; releases: 1", "removes: t; releases: 2"]
    1 => ["adds: t; releases: 4"]
    else => [
      "adds: v; releases: 1",
      "renames: v -> t; releases: 4; step: v to t.",
      "renames: t -> w; releases: 4",
    ]
  }

  texts = others + ["adds: x; releases: 1", "adds: y; releases: 1", from_x, from_y, from_t]
  expect steps(texts, "1", "4")[..5]
    == ["x to t_tmp.", "Check x, t_tmp.", "y to x.", "t_tmp to y.", "Check t_tmp, y."]
}

test "a removal is news if it took another feature on the reader's branch" {
  texts = [
    "adds: x; releases: 1",
    "renames: x -> y; releases: 1.1",
    "adds: x; releases: 1.1",
    `removes: x; releases: 1.2, 2; step: Drop {old-name}.`,
  ]
  expect steps(texts, "1.2", "2") == ["Drop y."]
}

test "the oldest feature or fix is listed first" {
  texts = [
    "adds: w; releases: 2",
    "fixes: #1; releases: 2",
    "adds: x; releases: 2",
    "fixes: #2; releases: 2",
    "adds: y; releases: 2",
    "removes: w; releases: 2",
  ]
  (from, to) = each(("1", "2"), ("2", "1"))
  expect entries(texts, from, to).map(entry => copy entry.words().list()[1])
    == ["#1", "x", "#2", "y"]
}

test "a step waits for a name that another feature's steps pass through" {
  (to_t, from_t) = ("renames: x -> t; step: x to t.", "renames: t -> z; step: t to z.")
  expect handover_steps(["renames: y -> u", to_t, from_t, "renames: u -> t"])
    == ["x to t.", "t to z.", "y to t."]
  expect handover_steps([
    "renames: y -> u",
    "renames: x -> y; step: x to y.",
    "renames: y -> z; step: y to z.",
    "removes: u",
  ]) == ["Drop y.", "x to y.", "y to z."]
}

test "a detour keeps its steps if another feature's steps pass through the name that it frees" {
  expect handover_steps([
    "renames: x -> t; step: x to t.",
    "renames: y -> x; step: y to x.",
    "renames: x -> z",
    "renames: t -> x",
    "renames: x -> y; step: x to y.",
  ]) == ["x to t.", "y to x.", "x to z.", "t to x.", "x to y."]
}

fn stop(name: Str) -> Text {
  "Stop using `{name}` as you do now: that name passes to another feature."
}

const x_to_y = `renames: x -> y; releases: 3; step: {old-name} to {new-name}.`

// The features w and x are there from the start, and the reader comes from the branch.
fn branch_steps(changes: [Str]) -> List<Text> {
  steps(["adds: w; releases: 1", "adds: x; releases: 1"] + changes, "1.2", "4")
}

test "each name that the reader has to give up is stopped once, in the order of the names" {
  expect branch_steps([
    "adds: y; releases: 1.1",
    "renames: w -> v; releases: 1.1",
    "fixes: #1; releases: 2; step: Mend.",
    x_to_y,
    "renames: y -> v; releases: 4; step: y to v.; step: Check v.",
  ]) == [stop("v"), stop("y"), "Mend.", "x to y.", "y to v.", "Check v."]
}

test "a name isn't stopped if a step for the reader's feature frees it" {
  (change, expected) = each(
    (`renames: w -> z; step: {old-name} to {new-name}.`, "y to z. / x to y."),
    (`removes: w; step: Drop {old-name}.`, "Drop y. / x to y."),
    ("renames: w -> z; step: w to z.", "STOP / x to y. / w to z."),
    ("removes: w; step: Drop w.", "STOP / x to y. / Drop w."),
    ("removes: w", "STOP / x to y."),
    (`fixes: #1; in: w; step: Mend {old-name}.`, "STOP / Mend y. / x to y."),
  )
  expect branch_steps(["renames: w -> y; releases: 1.1", x_to_y, "releases: 4; {change}"])
      .join(" / ")
    == expected.replace("STOP", stop("y"))
}

test "a name isn't stopped unless a rename's step prints it" {
  mine = "adds: y; releases: 1.1"
  expect branch_steps([mine, "renames: x -> y; releases: 3"]) == []
  expect branch_steps([mine, "renames: x -> y; releases: 3; step: Restart."]) == ["Restart."]
  expect branch_steps([mine, x_to_y, "renames: y -> z; releases: 4"]) == ["x to z."]
  expect branch_steps([mine, "adds: y; releases: 3; step: Set up y."]) == ["Set up y."]
}

test "a name is stopped just if the target doesn't carry the fragment that last gave it" {
  added = "adds: y; releases: 1"
  expect branch_steps([added, "removes: y; releases: 2", x_to_y]) == ["x to y."]
  gone = each("removes: y; releases: 1", "renames: y -> z; releases: 1", "undoes: c; releases: 1")
  expect branch_steps([added, gone, "undoes: d; releases: 1.1", x_to_y]) == [stop("y"), "x to y."]
}

test "a detour that wouldn't free the name stays out" {
  expect branch_steps([
    "renames: w -> y; releases: 1.1",
    "renames: w -> t; releases: 2; step: w to t.",
    x_to_y,
    "renames: t -> w; releases: 4; step: t to w.",
    "renames: w -> z; releases: 4; step: w to z.",
  ]) == [stop("y"), "x to y.", "w to z."]
}

test "a feature that's brought back still has its name from the branch's rename" {
  expect branch_steps([
    "renames: w -> y; releases: 1.1",
    "undoes: a; releases: 1.1, 2",
    "undoes: d; releases: 1.2, 2",
    x_to_y,
  ]) == [stop("y"), "x to y."]
}

test "only a name that's spelled out, and is in neither version, brings back the renames" {
  (step, expected) = each(
    ("Edit t.conf.", "x to t. Edit t.conf. t to z."),
    (`Copy t into {old-name}/{new-name}.`, "x to t. Copy t into t/t. t to z."),
    ("Edit x, y and z in it.", "x to z. Edit x, y and z in it."),
  )
  fix = "fixes: #1; in: z; step: {step}"
  expect handover_steps(["renames: x -> t", fix[..], "renames: t -> z"]).join(" ") == expected
}

test "a name from before my version isn't one in between" {
  texts = [
    "adds: w; releases: 1",
    "renames: w -> x; releases: 1",
    `renames: x -> y; releases: 2; step: {old-name} to {new-name}.`,
    "fixes: #1; in: y; releases: 2; step: Delete w.",
    `renames: y -> z; releases: 3; step: {old-name} to {new-name}.`,
  ]
  expect steps(texts, "1", "3") == ["x to z.", "Delete w."]
}

test "a round trip has its steps if a fix spells out its name, and still has no entry" {
  texts = [
    "adds: x; releases: 1",
    `renames: x -> t; releases: 2; step: {old-name} to {new-name}.`,
    "fixes: #1; in: t; releases: 2; step: Edit t.",
    `renames: t -> x; releases: 3; step: {old-name} to {new-name}.`,
    `renames: x -> z; releases: 4; step: {old-name} to {new-name}.; ; To {new-name}.`,
  ]
  expect steps(texts, "1", "3") == ["x to t.", "Edit t.", "t to x."]
  expect entries(texts, "1", "3") == ["fixed #1"]
  expect steps(texts, "1", "4") == ["x to t.", "Edit t.", "t to x.", "x to z."]
  expect entries(texts, "1", "4") == ["renamed x z / To z.", "fixed #1"]
}

test "a returning feature's name is stopped only if no step can free it first" {
  (last, expected) = each(
    ("renames: y -> w; step: y to w.", "y to w. / x to y. / y to z."),
    ("renames: y -> x", "y to x_tmp. / x to y. / y to z. / x_tmp to x."),
    ("renames: y -> x; step: y to x.", "STOP / x to y. / y to z. / y to x."),
    ("renames: y -> w; step: Restart.", "Restart. / x to y. / y to z."),
  )
  (to_y, from_y) = ("renames: x -> y; step: x to y.", "renames: y -> z; step: y to z.")
  expect handover_steps(["removes: y", to_y, from_y, "undoes: c", last]).join(" / ")
    == expected.replace("STOP", stop("y"))
}

test "a returning feature's name is stopped for a spelled-out step, if it has another name now" {
  (taker, renamed_in, expected) = each(
    ("renames: x -> y; step: x to y.", "3", "STOP / x to y. / y to z."),
    ("adds: y; step: Create y.", "3", "STOP / Create y. / y to z."),
    ("renames: x -> y; step: x to y.", "4", "x to y. / y to z."),
  )
  (take_y, rename_y) = ("releases: 2; {taker}", "renames: y -> w; releases: {renamed_in}")
  texts = [
    "adds: x; releases: 1",
    "adds: y; releases: 1",
    "removes: y; releases: 2",
    take_y[..],
    `renames: y -> z; releases: 2; step: {old-name} to {new-name}.`,
    "undoes: c; releases: 3",
    rename_y[..],
  ]
  expect steps(texts, "1", "3").join(" / ") == expected.replace("STOP", stop("y"))
}

test "a feature is done with a name in between before another borrows it" {
  expect handover_steps([
    "renames: y -> t; step: y to t.",
    "removes: t",
    "renames: x -> t; step: x to t.",
    "renames: t -> z; step: t to z.",
    "undoes: d",
    "renames: t -> w; step: t to w.",
  ]) == ["y to t.", "t to w.", "x to t.", "t to z."]
}

test "a borrower takes its detours, so that the stopped feature's steps don't move it" {
  expect handover_steps([
    "removes: y",
    "renames: x -> y; step: x to y.",
    "renames: y -> z; step: y to z.",
    "undoes: c",
    "renames: y -> x; step: y to x.",
    "renames: z -> y; step: z to y.",
    "renames: y -> z; step: y to z.",
  ]) == [stop("y"), "x to y.", "y to z.", "y to x.", "z to y.", "y to z."]
}
