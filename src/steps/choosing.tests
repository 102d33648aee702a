// Whose steps the reader gets. ../backports.tests and ../passing.tests have those that are left
// out.
import random
import server/scenarios { CommandResult, run_command }
import ../documents
import ../main { up_to_1_2, up_to_1_4, with_project }
import ../samples { entries, handover_steps, steps }
import ../timelines { Product, Timeline }
import ./readers { any_move, step_for }

test "a removal is news if it took another feature on the reader's branch" {
  texts = [
    "adds: x; releases: 1",
    "renames: x -> y; releases: 1.1",
    "adds: x; releases: 1.1",
    `removes: x; releases: 1.2, 2; step: Drop {old-name}.`,
  ]
  expect steps(texts, "1.2", "2") == ["Drop y."]
}

test "a feature that's brought back has the steps of its return, and not of its addition"
    with scenarios {
  written: [(Str, Str)] = [
    ("ftp", "adds: ftp\nreleases: 1.0\nstep: Open port 21.\n\nCopies entries to a server.\n"),
    ("ftp-gone", "removes: ftp\nreleases: 1.1\n"),
    (
      "ftp-back",
      "undoes: ftp-gone\nreleases: 1.2\nstep: Switch \{new-name} on again.\n\nMany people missed it.\n",
    ),
  ]
  stdout = """
    # 1.2

    Follows 1.1.

    ## Steps that you must take

    1. Switch ftp on again.

    ## Added

    - `ftp`: Copies entries to a server.
      Restored in 1.2.
      Many people missed it.

    """
  with_project(up_to_1_2, written, () => {
    expect run_command("notes p 1.2") == CommandResult { stdout }
  })
}

// ## Retraced features

test "a new or removed feature is renamed, if its step spells out a name in between"
    with scenarios {
  written: [(Str, Str)] = [
    ("add-ftp", "adds: ftp\nreleases: 1.0\n"),
    ("add-x", "adds: x\nreleases: 1.1\nstep: Create x.conf.\n"),
    ("rename-ftp", "renames: ftp -> sync\nreleases: 1.1\nstep: Move ftp.conf to sync.conf.\n"),
    ("remove-sync", "removes: sync\nreleases: 1.2\nstep: Delete sync.conf.\n"),
    ("rename-x", "renames: x -> y\nreleases: 1.2\nstep: Move x.conf to y.conf.\n"),
  ]
  stdout = """
    # Upgrading from 1.0 to 1.2

    ## Steps that you must take

    1. Create x.conf.
    2. Move ftp.conf to sync.conf.
    3. Delete sync.conf.
    4. Move x.conf to y.conf.

    ## Removed

    - `ftp`

    ## Added

    - `y`

    """
  with_project(up_to_1_4, written, () => {
    expect run_command("guide p 1.0 1.2") == CommandResult { stdout }
  })
}

test "once a fix spells out a name in between, each step has the name of its day" with scenarios {
  move = `step: Move {old-name}.conf to {new-name}.conf.`
  (first, second) =
    ("renames: x -> y\nreleases: 1.2\n{move}", "renames: y -> z\nreleases: 1.4\n{move}")
  written: [(Str, Str)] = [
    (
      "add",
      "adds: x\nreleases: 1.1\nstep: Create \{new-name}.conf.\n\nSet it up in \{new-name}.conf.\n",
    ),
    ("r1", first),
    ("fix", "fixes: #1\nin: y\nreleases: 1.3\nstep: Set a limit in y.conf.\n"),
    ("r2", second),
  ]
  stdout = """
    # Upgrading from 1.0 to 1.4

    ## Steps that you must take

    1. Create x.conf.
    2. Move x.conf to y.conf.
    3. Set a limit in y.conf.
    4. Move y.conf to z.conf.

    ## Added

    - `z`: Set it up in z.conf.

    ## Fixed

    - **#1**

    """
  with_project(up_to_1_4, written, () => {
    expect run_command("guide p 1.0 1.4") == CommandResult { stdout }
  })
}

test "a round trip's steps surround the fix that spells out its name" with scenarios {
  written: [(Str, Str)] = [
    ("add-x", "adds: x\nreleases: 1.0\n"),
    ("r1", "renames: x -> t\nreleases: 1.1\nstep: Change \{old-name} to \{new-name}.\n"),
    ("size", "fixes: #6\nin: t\nreleases: 1.1\nstep: Set a limit in t.conf.\n"),
    ("r2", "renames: t -> x\nreleases: 1.2\nstep: Change \{old-name} to \{new-name}.\n"),
  ]
  stdout = """
    # Upgrading from 1.0 to 1.2

    ## Steps that you must take

    1. Change x to t.
    2. Set a limit in t.conf.
    3. Change t to x.

    ## Fixed

    - **#6**

    """
  with_project(up_to_1_2, written, () => {
    expect run_command("guide p 1.0 1.2") == CommandResult { stdout }
  })
}

test "a round trip has its steps if a fix spells out its name, and still has no entry" {
  texts = [
    "adds: x; releases: 1",
    `renames: x -> t; releases: 2; step: {old-name} to {new-name}.`,
    "fixes: #1; in: t; releases: 2; step: Edit t.",
    `renames: t -> x; releases: 3; step: {old-name} to {new-name}.`,
    `renames: x -> z; releases: 4; step: {old-name} to {new-name}.; ; To {new-name}.`,
  ]
  expect steps(texts, "1", "3") == ["x to t.", "Edit t.", "t to x."]
  expect entries(texts, "1", "3") == ["fixed #1"]
  expect steps(texts, "1", "4") == ["x to t.", "Edit t.", "t to x.", "x to z."]
  expect entries(texts, "1", "4") == ["renamed x z / To z.", "fixed #1"]
}

test "only a name that's spelled out, and is in neither version, brings back the renames" {
  (step, expected) = each(
    ("Edit t.conf.", "x to t. Edit t.conf. t to z."),
    (`Copy t into {old-name}/{new-name}.`, "x to t. Copy t into t/t. t to z."),
    ("Edit x, y and z in it.", "x to z. Edit x, y and z in it."),
  )
  fix = "fixes: #1; in: z; step: {step}"
  expect handover_steps(["renames: x -> t", fix[..], "renames: t -> z"]).join(" ") == expected
}

test "a fix between two renames can spell out the name of its day, as README.md advises" {
  texts = [
    "adds: w; releases: 1",
    `renames: w -> x; releases: 2; step: {old-name} to {new-name}.`,
    "fixes: #1; in: x; releases: 3; step: Set x.limit.",
    `renames: x -> y; releases: 4; step: {old-name} to {new-name}.`,
  ]
  expect steps(texts, "1", "4") == ["w to x.", "Set x.limit.", "x to y."]
  expect steps(texts, "1", "3") == ["w to x.", "Set x.limit."]
  expect steps(texts, "2", "4") == ["Set x.limit.", "x to y."]
}

test "a name from before my version isn't one in between" {
  texts = [
    "adds: w; releases: 1",
    "renames: w -> x; releases: 1",
    `renames: x -> y; releases: 2; step: {old-name} to {new-name}.`,
    "fixes: #1; in: y; releases: 2; step: Delete w.",
    `renames: y -> z; releases: 3; step: {old-name} to {new-name}.`,
  ]
  expect steps(texts, "1", "3") == ["x to z.", "Delete w."]
}

// ## Random histories

// Returns whether the changes are renames that leave each name as often as they reach it.
fn are_round_trips(changes: Set<Int>, timeline: Timeline, product: Product) -> Bool {
  var left = List<(Int, Int)>(), reached = List<(Int, Int)>()
  for change in changes {
    :renames(from, to) = timeline.notes[change].act else return false
    (first, second) = if product.active.has(change) { (from, to) } else { (to, from) }
    left.push((product.touched[change], first))
    reached.push((product.touched[change], second))
  }

  left.sorted() == reached.sorted()
}

// Returns whether the change is a rename, and another kind of step for its feature has this
// wording.
fn is_retraced(
  change: Int,
  wording: Str,
  guide: Str,
  timeline: Timeline,
  product: Product,
) -> Bool {
  timeline.notes[change].act is :renames(_, _) and product.seen.any(id => {
    step_for(timeline, id, product) is some((step, feature))
      and step != any_move
      and feature == product.touched[change]
      and guide.contains("<{id}> {wording}")
  })
}

// Where steps can't be made safe to follow, they still have to be there.
test "however steps are worded, every guide has the same ones, but for some renames" (seed: u64) {
  var rng = random.new(seed)
  timeline = Timeline.with_trades(edit rng)
  all_names = "n0 n1 n2 n3"
  wordings = [`{old-name} {new-name}`, `{old-name}`, `{new-name}`, all_names, all_names]
  plain = timeline.history(id => "step: <{id}>")
  named = timeline.history(id => {
    has_feature = timeline.notes[id].releases.first() is some(release)
      and step_for(timeline, id, timeline.product(release)) is not none
    "step: <{id}> {if has_feature { wordings[rng.below(wordings.size)] } else { all_names }}"
  })

  for to in 0..timeline.parents.size {
    for from in 0..timeline.parents.size {
      expected = documents.upgrade_guide(plain, from, to)
      guide = documents.upgrade_guide(named, from, to)
      var extra = Set<Int>()
      for id in 0..timeline.notes.size {
        if expected.contains("<{id}>") {
          expect guide.contains("<{id}>")
        } else if guide.contains("<{id}>") {
          extra.add(timeline.aim(id).0)
        }
      }

      if extra.is_empty() { continue }
      product = timeline.product(to)
      extra.retain(change => not is_retraced(change, all_names, guide, timeline, product))
      expect are_round_trips(extra, timeline, product)
    }
  }
}
