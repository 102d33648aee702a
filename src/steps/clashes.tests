// Names that waiting can't free.
import random
import server/scenarios { CommandResult, run_command }
import ../documents
import ../main { across_branches, up_to_1_4, with_branch, with_project }
import ../samples { handover_steps, steps }
import ../timelines { Timeline }
import ./readers { Setup, setup_of, step_for, steps_in, stopped_names }

fn stop(name: Str) -> Text {
  "Stop using `{name}` as you do now: that name passes to another feature."
}

const x_to_y = `renames: x -> y; releases: 3; step: {old-name} to {new-name}.`

// The features w and x are there from the start, and the reader comes from the branch.
fn branch_steps(changes: [Str]) -> List<Text> {
  steps(["adds: w; releases: 1", "adds: x; releases: 1"] + changes, "1.2", "4")
}

// ## "Stop using" a name that only my branch has

test "a name that only my branch has is freed before a rename takes it" with scenarios {
  written: [(Str, Str)] = [
    ("a", "adds: dump\nreleases: 1.0\n"),
    ("b", "adds: export\nreleases: 1.0.1\n"),
    ("r", "renames: dump -> export\nreleases: 2.0\nstep: Change `\{old-name}` to `\{new-name}`.\n"),
  ]
  stdout = """
    {across_branches}

    ## Steps that you must take

    1. Stop using `export` as you do now: that name passes to another feature.
    2. Change `dump` to `export`.

    ## Removed

    - `export`: It came in 1.0.1, and never reached the version that you're moving to.

    ## Renamed

    - `dump` is now `export`

    """
  with_project(with_branch, written, () => {
    expect run_command("guide p 1.0.1 2.0") == CommandResult { stdout }
  })
}

test "each name that the reader has to give up is stopped once, in the order of the names" {
  expect branch_steps([
    "adds: y; releases: 1.1",
    "renames: w -> v; releases: 1.1",
    "fixes: #1; releases: 2; step: Mend.",
    x_to_y,
    "renames: y -> v; releases: 4; step: y to v.; step: Check v.",
  ]) == [stop("v"), stop("y"), "Mend.", "x to y.", "y to v.", "Check v."]
}

test "a name isn't stopped if a step for the reader's feature frees it" {
  (change, expected) = each(
    (`renames: w -> z; step: {old-name} to {new-name}.`, "y to z. / x to y."),
    (`removes: w; step: Drop {old-name}.`, "Drop y. / x to y."),
    ("renames: w -> z; step: w to z.", "STOP / x to y. / w to z."),
    ("removes: w; step: Drop w.", "STOP / x to y. / Drop w."),
    ("removes: w", "STOP / x to y."),
    (`fixes: #1; in: w; step: Mend {old-name}.`, "STOP / Mend y. / x to y."),
  )
  expect branch_steps(["renames: w -> y; releases: 1.1", x_to_y, "releases: 4; {change}"])
      .join(" / ")
    == expected.replace("STOP", stop("y"))
}

test "a name isn't stopped unless a rename's step prints it" {
  mine = "adds: y; releases: 1.1"
  expect branch_steps([mine, "renames: x -> y; releases: 3"]) == []
  expect branch_steps([mine, "renames: x -> y; releases: 3; step: Restart."]) == ["Restart."]
  expect branch_steps([mine, x_to_y, "renames: y -> z; releases: 4"]) == ["x to z."]
  expect branch_steps([mine, "adds: y; releases: 3; step: Set up y."]) == ["Set up y."]
}

test "a name is stopped just if the target doesn't carry the fragment that last gave it" {
  added = "adds: y; releases: 1"
  expect branch_steps([added, "removes: y; releases: 2", x_to_y]) == ["x to y."]
  gone = each("removes: y; releases: 1", "renames: y -> z; releases: 1", "undoes: c; releases: 1")
  expect branch_steps([added, gone, "undoes: d; releases: 1.1", x_to_y]) == [stop("y"), "x to y."]
}

test "a feature that's brought back still has its name from the branch's rename" {
  expect branch_steps([
    "renames: w -> y; releases: 1.1",
    "undoes: a; releases: 1.1, 2",
    "undoes: d; releases: 1.2, 2",
    x_to_y,
  ]) == [stop("y"), "x to y."]
}

// Returns the names that a rename's step would hand over while their first holder still has them.
fn merged_names(steps: [Text], start: Setup) -> List<Text> {
  var unfreed = copy start, merged = Set<Text>()
  for step in steps {
    words = step.words().list()
    feature = words.last()?.to_int()
    if words[1] is "move" | "delete" and unfreed.get(words[2]) == feature {
      _ = unfreed.swap_remove(words[2])
    }

    if words[1] == "move" and unfreed.get(words[3]) is some(holder) and holder != feature {
      merged.add(words[3])
    }
  }

  merged.keys().sorted()
}

// Checks the moves between any two releases, and returns how many names they stop.
fn check_stops(seed: u64) -> Int {
  var rng = random.new(seed), count = 0
  timeline = Timeline.with_trades(edit rng)
  for to in 0..timeline.parents.size {
    product = timeline.product(to)
    history = timeline.history(id => {
      (step, feature) = step_for(timeline, id, product) else return ""
      "step: {step} for {feature}"
    })

    for from in 0..timeline.parents.size {
      guide = documents.upgrade_guide(history, from, to)
      stopped = stopped_names(guide)
      expect stopped == merged_names(steps_in(guide), setup_of(timeline.product(from)))
      count += stopped.size
    }
  }

  count
}

test "in any direction, the steps first stop just the names that would be merged" (seed: u64) {
  _ = check_stops(seed)
}

test "the moves reach names that have to be stopped" {
  expect List.filled_by(20, seed => check_stops(u64(seed))).sum() > 0
}

// ## "Stop using" a name that's borrowed while my feature is removed

test "a name that's used while my feature is removed is stopped, if no step frees it"
    with scenarios {
  written: [(Str, Str)] = [
    ("x", "adds: x\nreleases: 1.0\n"),
    ("y", "adds: y\nreleases: 1.0\n"),
    ("drop", "{each("removes: y", "undoes: y")}\nreleases: 1.1\n"),
    ("r1", "renames: x -> y\nreleases: 1.1\nstep: Change x to y.\n"),
    ("r2", "renames: y -> z\nreleases: 1.2\nstep: Change y to z.\n"),
    ("back", "undoes: drop\nreleases: 1.2\n"),
    ("r3", "renames: y -> x\nreleases: 1.3\nstep: Change y to x.\n"),
  ]
  stdout = """
    # Upgrading from 1.0 to 1.3

    ## Steps that you must take

    1. Stop using `y` as you do now: that name passes to another feature.
    2. Change x to y.
    3. Change y to z.
    4. Change y to x.

    ## Renamed

    - `x` is now `z`
    - `y` is now `x`

    """
  with_project(up_to_1_4, written, () => {
    expect run_command("guide p 1.0 1.3") == CommandResult { stdout }
  })
}

test "a returning feature's name is stopped only if no step can free it first" {
  (last, expected) = each(
    ("renames: y -> w; step: y to w.", "y to w. / x to y. / y to z."),
    ("renames: y -> x", "y to x_tmp. / x to y. / y to z. / x_tmp to x."),
    ("renames: y -> x; step: y to x.", "STOP / x to y. / y to z. / y to x."),
    ("renames: y -> w; step: Restart.", "Restart. / x to y. / y to z."),
  )
  (to_y, from_y) = ("renames: x -> y; step: x to y.", "renames: y -> z; step: y to z.")
  expect handover_steps(["removes: y", to_y, from_y, "undoes: c", last]).join(" / ")
    == expected.replace("STOP", stop("y"))
}

test "a returning feature's name is stopped for a spelled-out step, if it has another name now" {
  (taker, renamed_in, expected) = each(
    ("renames: x -> y; step: x to y.", "3", "STOP / x to y. / y to z."),
    ("adds: y; step: Create y.", "3", "STOP / Create y. / y to z."),
    ("renames: x -> y; step: x to y.", "4", "x to y. / y to z."),
  )
  (take_y, rename_y) = ("releases: 2; {taker}", "renames: y -> w; releases: {renamed_in}")
  texts = [
    "adds: x; releases: 1",
    "adds: y; releases: 1",
    "removes: y; releases: 2",
    take_y[..],
    `renames: y -> z; releases: 2; step: {old-name} to {new-name}.`,
    "undoes: c; releases: 3",
    rename_y[..],
  ]
  expect steps(texts, "1", "3").join(" / ") == expected.replace("STOP", stop("y"))
}

// ## Round trips that make room

test "a round trip keeps its steps if another feature's steps pass through the name that it frees" {
  expect handover_steps([
    "renames: x -> t; step: x to t.",
    "renames: y -> x; step: y to x.",
    "renames: x -> z",
    "renames: t -> x",
    "renames: x -> y; step: x to y.",
  ]) == ["x to t.", "y to x.", "x to z.", "t to x.", "x to y."]
}

test "a round trip that wouldn't free the name stays out" {
  expect branch_steps([
    "renames: w -> y; releases: 1.1",
    "renames: w -> t; releases: 2; step: w to t.",
    x_to_y,
    "renames: t -> w; releases: 4; step: t to w.",
    "renames: w -> z; releases: 4; step: w to z.",
  ]) == [stop("y"), "x to y.", "w to z."]
}

test "a borrower takes its round trips, so that the stopped feature's steps don't move it" {
  expect handover_steps([
    "removes: y",
    "renames: x -> y; step: x to y.",
    "renames: y -> z; step: y to z.",
    "undoes: c",
    "renames: y -> x; step: y to x.",
    "renames: z -> y; step: z to y.",
    "renames: y -> z; step: y to z.",
  ]) == [stop("y"), "x to y.", "y to z.", "y to x.", "z to y.", "y to z."]
}
