// Names that pass from one feature to another. following.tests follows such steps in random
// upgrades.
import server/scenarios { CommandResult, run_command }
import ../main { up_to_1_2, with_project }
import ../samples { handover_steps, steps }

// ## Waiting for a name

test "a step waits until the name that it uses is free, and no longer" {
  expect handover_steps([
    "renames: x -> t",
    "fixes: #1; step: Before.",
    "renames: y -> z",
    "fixes: #2; step: After.",
    "renames: t -> y",
  ]) == ["Before.", "y to z.", "x to y.", "After."]
  expect handover_steps(["renames: y -> t", "renames: x -> y", "removes: t"])
    == ["Drop y.", "x to y."]
  expect handover_steps([
    "adds: t",
    "fixes: #1; in: t; step: Mend.",
    "renames: x -> z; step: Call it z.",
    "renames: t -> x",
  ]) == ["Call it z.", "Set up x.", "Mend."]
  expect handover_steps(["renames: x -> t", "undoes: b; step: No y.", "renames: t -> y"])
    == ["No y.", "x to y."]
}

test "a step doesn't wait for one that has no use for the name" {
  expect handover_steps(["renames: y -> t", "adds: y", "removes: t; step: Copy it into y."])
    == ["Set up y.", "Copy it into y."]
  expect handover_steps(["renames: y -> t", "adds: y", "removes: t; step: Copy t into y."])
    == ["y to t.", "Set up y.", "Copy t into y."]
}

test "a step waits for a name that another feature's steps pass through" {
  (to_t, from_t) = ("renames: x -> t; step: x to t.", "renames: t -> z; step: t to z.")
  expect handover_steps(["renames: y -> u", to_t, from_t, "renames: u -> t"])
    == ["x to t.", "t to z.", "y to t."]
  expect handover_steps([
    "renames: y -> u",
    "renames: x -> y; step: x to y.",
    "renames: y -> z; step: y to z.",
    "removes: u",
  ]) == ["Drop y.", "x to y.", "y to z."]
}

test "a feature is done with a name in between before another borrows it" {
  expect handover_steps([
    "renames: y -> t; step: y to t.",
    "removes: t",
    "renames: x -> t; step: x to t.",
    "renames: t -> z; step: t to z.",
    "undoes: d",
    "renames: t -> w; step: t to w.",
  ]) == ["y to t.", "t to w.", "x to t.", "t to z."]
}

// ## Trades

test "features that trade names go through a spare one" {
  trade: List<Str> = ["renames: x -> t", "renames: y -> x", "renames: t -> y"]
  expect handover_steps(trade) == ["x to t.", "y to x.", "t to y."]
  expect handover_steps(trade + ["adds: t"])
    == ["x to t_tmp.", "y to x.", "t_tmp to y.", "Set up t."]
}

test "a trade whose steps spell out the names keeps its order" {
  trade: List<Str> = [
    "renames: x -> t; step: One.",
    "renames: y -> x; step: Two.",
    "renames: t -> y; step: Three.",
  ]
  expect handover_steps(trade) == ["One.", "Two.", "Three."]
  expect handover_steps([`fixes: #1; in: y; step: Mend {new-name}.`] + trade)
    == ["Mend y.", "One.", "Two.", "Three."]
}

test "a spare name isn't one that the reader has, will get, or meets in another step" {
  (from_x, from_y, from_t) = (
    `renames: x -> t; releases: 3; step: {old-name} to {new-name}.`,
    `renames: y -> x; releases: 3; step: {old-name} to {new-name}.`,
    `renames: t -> y; releases: 3; step: Check {old-name}, {new-name}.`,
  )
  others: List<Str> = match each(0..3) {
    0 => ["adds: t; releases: 1", "removes: t; releases: 2"]
    1 => ["adds: t; releases: 4"]
    else => [
      "adds: v; releases: 1",
      "renames: v -> t; releases: 4; step: v to t.",
      "renames: t -> w; releases: 4",
    ]
  }

  texts = others + ["adds: x; releases: 1", "adds: y; releases: 1", from_x, from_y, from_t]
  expect steps(texts, "1", "4")[..5]
    == ["x to t_tmp.", "Check x, t_tmp.", "y to x.", "t_tmp to y.", "Check t_tmp, y."]
}

test "a trade's spare name isn't one that a new feature takes" with scenarios {
  written: [(Str, Str)] = [
    ("add-x", "adds: x\nreleases: 1.0\n"),
    ("add-y", "adds: y\nreleases: 1.0\n"),
    ("r1", "renames: x -> t\nreleases: 1.1\nstep: Change \{old-name} to \{new-name}.\n"),
    ("r2", "renames: y -> x\nreleases: 1.1\nstep: Change \{old-name} to \{new-name}.\n"),
    ("r3", "renames: t -> y\nreleases: 1.1\nstep: Change \{old-name} to \{new-name}.\n"),
    ("new-t", "adds: t\nreleases: 1.2\nstep: Set up \{new-name}.\n"),
  ]
  stdout = """
    # Upgrading from 1.0 to 1.2

    ## Steps that you must take

    1. Change x to t_tmp.
    2. Change y to x.
    3. Change t_tmp to y.
    4. Set up t.

    ## Renamed

    - `x` is now `y`
    - `y` is now `x`

    ## Added

    - `t`

    """
  with_project(up_to_1_2, written, () => {
    expect run_command("guide p 1.0 1.2") == CommandResult { stdout }
  })
}
