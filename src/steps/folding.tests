// What placeholders stand for, and which steps are given only once.
import server/scenarios { CommandResult, run_command }
import ../main { with_branch, with_project }
import ../samples { entries, handover_steps, steps }

// ## Chains that fold

test "placeholders give the reader's names, so that a chain's steps fold into one" {
  texts = [
    `adds: x; releases: 2; ; Try {new-name}.`,
    `renames: x -> y; releases: 3; step: Change {old-name} to {new-name}.`,
    `renames: y -> z; releases: 4; step: Change {old-name} to {new-name}.`,
    `removes: z; releases: 5; step: Stop using {old-name}.`,
    `fixes: #1; in: y; releases: 3; ; {new-name} reads {id}.`,
  ]
  expect steps(texts, "2", "4") == ["Change x to z."]
  expect steps(texts, "3", "4") == ["Change y to z."]
  expect steps(texts, "2", "5") == ["Stop using x."]
  expect steps(texts, "1", "4") == []
  expect entries(texts, "1", "4") == ["added z / Try z.", "fixed #1 / z reads \{id}."]
}

test "a chain's rename is asked for once, even if one of its fragments has other steps too" {
  texts = [
    "adds: x; releases: 1",
    `renames: x -> y; releases: 2; step: Stop.; step: {old-name} to {new-name}.; step: Start.`,
    `renames: y -> z; releases: 3; step: {old-name} to {new-name}.`,
    `renames: z -> w; releases: 4; step: Stop.; step: {old-name} to {new-name}.; step: Convert.`,
  ]
  expect steps(texts, "1", "3") == ["Stop.", "x to z.", "Start."]
  expect steps(texts, "1", "4") == ["Stop.", "x to w.", "Start.", "Stop.", "Convert."]
}

// ## Chains that unfold

test "after a step that spells out its names, placeholders go on from there" with scenarios {
  written: [(Str, Str)] = [
    ("add", "adds: dump\nreleases: 1.0\n"),
    ("r1", "renames: dump -> save\nreleases: 1.1\nstep: Change `dump` to `save`.\n"),
    (
      "r2",
      "renames: save -> export\nreleases: 2.0\nstep: Change `\{old-name}` to `\{new-name}`.\n",
    ),
  ]
  stdout = """
    # Upgrading from 1.0 to 2.0

    ## Steps that you must take

    1. Change `dump` to `save`.
    2. Change `save` to `export`.

    ## Renamed

    - `dump` is now `export`

    """
  with_project(with_branch, written, () => {
    expect run_command("guide p 1.0 2.0") == CommandResult { stdout }
  })
}

test "a chain unfolds just if one step has both of its rename's names" {
  (first, expected) = each(
    ("x to t.", "x to t. / t to z."),
    ("Call it t.", "Call it t. / x to z."),
    ("Stop x.; step: Start t.", "Stop x. / Start t. / x to z."),
    (`x to t.; step: Check {new-name}.`, "x to t. / Check t. / t to z."),
  )
  expect handover_steps(["renames: x -> t; step: {first}", "renames: t -> z"]).join(" / ")
    == expected
}

test "a spelled-out step unfolds only the renames of its own chain, for those who get it" {
  expect handover_steps([
    "renames: x -> t",
    "renames: y -> u",
    "renames: t -> z; step: t to z.",
    "renames: u -> w",
    `fixes: #1; in: z; step: Mend {new-name}, once {old-name}.`,
  ]) == ["x to t.", "y to w.", "t to z.", "Mend z, once x."]
  expect handover_steps([
    "renames: x -> t; step: x to t.",
    "renames: t -> x",
    "renames: x -> u",
    "renames: u -> z",
  ]) == ["x to z."]
}

// ## Steps that are repeated

test "a step isn't taken for the rename just because one name is part of the other" {
  texts = [
    "adds: sync; releases: 1",
    "renames: sync -> t; releases: 2; step: Stop sync-all.; step: Start.",
    "renames: t -> sync-all; releases: 3; step: Stop sync-all.; step: Convert.",
  ]
  expect steps(texts, "1", "3") == ["Stop sync-all.", "Start.", "Stop sync-all.", "Convert."]
}

test "two features that make the same hop each get its step" {
  expect handover_steps([
    "renames: x -> t",
    "renames: t -> z; step: t to z.",
    "renames: y -> x; step: y to x.",
    "renames: x -> t",
  ]) == ["x to t.", "t to z.", "y to x.", "x to t."]
}

test "a step that a new feature's rename repeats is given each time" {
  expect handover_steps([
    "adds: t; step: Create t.",
    "renames: t -> z; step: Check z.; step: t to z.; step: Check z.",
  ]) == ["Create t.", "Check z.", "t to z.", "Check z."]
}

test "a step that both undoes my fix and makes the next waits for that one's feature" {
  texts = [
    "fixes: #1; releases: 1",
    "undoes: a; releases: 2; step: Reindex.",
    "adds: x; releases: 3; step: Set up.",
    "fixes: #1; in: x; releases: 4; step: Reindex.",
  ]
  expect steps(texts, "1", "4") == ["Set up.", "Reindex."]
}
