// The commands `draft` and `cut`. saving.tests has the cuts that are stopped, or that aren't alone.
import random { Rng }
import server/scenarios { CommandResult, read_file, run_command, write_file }
import ./documents
import ./main {
  crash_and_export, project_files, refusal, run_unchanging, two_branches, with_project,
}
import ./timelines { Timeline }

pub const maintained = "1.0\n2.0 follows 1.0\n1.0.1 follows 1.0  # Maintenance\n"

// Two fragments are waiting, and only the maintenance branch has the fix for #31.
pub const waiting: [(Str, Str)] = [
  ("dump", "adds: dump\nreleases: 1.0\n"),
  ("leap", "fixes: #31\nreleases: 1.0.1\n\nFebruary 29 can be opened.\n"),
  (
    "rename1",
    "renames: dump -> save\nreleases: 2.0\nstep: Change `\{old-name}` to `\{new-name}`.\n",
  ),
  ("rename2", "renames: save -> export\nreleases:\nstep: Change `\{old-name}` to `\{new-name}`.\n"),
  ("rows", "fixes: #12\nin: export\nreleases:\n\n`\{new-name}` keeps the last row.\n"),
]

pub const leap_warning = "relnotes: left behind: leap fixes #31\n"

pub const main_cut = "cut p 2.1 --follows 2.0 --also leap.md"

pub const backport_cut = "cut p 1.0.2 --follows 1.0.1 --only rows"

pub const main_notes = """
  # 2.1

  Follows 2.0.

  ## Steps that you must take

  1. Change `save` to `export`.

  ## Renamed

  - `save` is now `export`

  ## Fixed

  - **#31**: February 29 can be opened.
  - **#12**: `export` keeps the last row.

  """

// Returns what `main_cut` makes of the files in `waiting`.
pub fn after_main_cut(before: Map<Text, Text>) -> Map<Text, Text> {
  var after = before
  after["p/releases.txt"] += "2.1 follows 2.0\n"
  for name in ["leap", "rename2", "rows"] {
    edit text = after["p/fragments/{name}.md"]
    text = text.replace("1.0.1\n", "1.0.1, 2.1\n").replace("releases:\n", "releases: 2.1\n")
  }

  after
}

// ## What a release takes, and what it prints

test "draft prints the notes of the waiting fragments" with scenarios {
  stdout = """
    # 2.1

    Follows 2.0.

    ## Steps that you must take

    1. Change `save` to `export`.

    ## Renamed

    - `save` is now `export`

    ## Fixed

    - **#12**: `export` keeps the last row.

    """
  with_project(maintained, waiting, () => {
    expect run_unchanging("draft p 2.1 --follows 2.0")
      == CommandResult { stdout, stderr: leap_warning }
  })
}

test "draft prints a guide to the new release" with scenarios {
  stdout = """
    # Moving from 1.0.1 to 2.1

    These versions are on different branches, which parted after 1.0.

    ## Steps that you must take

    1. Change `dump` to `export`.

    ## Warning: fixes that you lose

    - **#31**: February 29 can be opened.
      It came in 1.0.1, and never reached the version that you're moving to.

    ## Renamed

    - `dump` is now `export`

    ## Fixed

    - **#12**: `export` keeps the last row.

    """
  with_project(maintained, waiting, () => {
    expect run_unchanging("draft p 2.1 --follows 2.0 --from 1.0.1")
      == CommandResult { stdout, stderr: leap_warning }
  })
}

test "a main release is cut, and then a backport" with scenarios {
  with_project(maintained, waiting, () => {
    before = project_files()
    expect run_command(main_cut) == CommandResult { stdout: main_notes }
    expect project_files() == after_main_cut(before)
    expect run_unchanging(main_cut) == refusal(2, "2.1 is already in releases.txt")
    expect run_command(backport_cut) == CommandResult {
      stdout: "# 1.0.2\n\nFollows 1.0.1.\n\n## Fixed\n\n- **#12**: `dump` keeps the last row.\n",
    }

    stdout = """
      # Moving from 1.0.2 to 2.1

      These versions are on different branches, which parted after 1.0.

      ## Steps that you must take

      1. Change `dump` to `export`.

      ## Renamed

      - `dump` is now `export`

      """
    expect run_command("guide p 1.0.2 2.1") == CommandResult { stdout }
  })
}

test "what I read in a draft is what I get once I cut it" with scenarios {
  with_project(maintained, waiting, () => {
    request = each("2.0", "2.0 --also leap", "2.0 --only rename2", "1.0.1 --only dump")
    from = each("1.0", "1.0.1", "2.0")
    drafted_notes = run_unchanging("draft p new --follows {request}")
    drafted_guide = run_unchanging("draft p new --follows {request} --from {from}")
    expect drafted_notes.exit_code == 0 and drafted_guide.exit_code == 0
    expect run_command("cut p new --follows {request}") == drafted_notes
    expect run_command("notes p new").stdout == drafted_notes.stdout
    expect run_command("guide p {from} new").stdout == drafted_guide.stdout
  })
}

test "a fragment is named with or without .md, and any number of times" with scenarios {
  with_project(maintained, waiting, () => {
    write_file("p/fragments/readme.md.md", "fixes: #5\nreleases:\n")
    names = each("leap --only readme.md", "leap.md --only leap --only readme.md.md")
    expect run_unchanging("draft p 2.1 --follows 2.0 --only {names}").stdout
      == "# 2.1\n\nFollows 2.0.\n\n## Fixed\n\n- **#31**: February 29 can be opened.\n- **#5**\n"
  })
}

test "the new release may be the only one that knows a fix's feature by its name" with scenarios {
  with_project(maintained, waiting, () => {
    listed = each("1.0.1", "1.0.1, 2.1")
    write_file("p/fragments/rows.md", "fixes: #12\nin: export\nreleases: {listed}\n")
    expect run_command("check p").exit_code == 1
    expect run_unchanging("draft p 2.1 --follows 2.0 --also rows").stdout.ends_with("- **#12**\n")
  })
}

test "a cut keeps line endings, comments, marks and code that looks like a field" with scenarios {
  mark = each("", "\u{feff}")
  listed = "{mark}adds: search\r\nreleases: 2.1\r\n"
  pins = "{mark}adds: pins\r\nstep: Put this in app.yml:\r\n  ```yaml\r\n  releases:\r\n  ```\r\n"
  tree = "{mark}1.0\r\n2.0 follows 1.0  # Current"
  stdout = """
    # 2.1

    Follows 2.0.

    ## Steps that you must take

    1. Put this in app.yml:
       ```yaml
       releases:
       ```

    ## Added

    - `search`
    - `pins`

    """
  with_project(tree, [], () => {
    write_file("p/fragments/a.md", listed)
    write_file("p/fragments/b.md", "{pins}releases:\r\n")
    expect run_command("cut p 2.1 --follows 2.0") == CommandResult { stdout }
    expect read_file("p/releases.txt") == "{tree}\r\n2.1 follows 2.0\r\n"
    expect read_file("p/fragments/a.md") == listed
    expect read_file("p/fragments/b.md") == "{pins}releases: 2.1\r\n"
  })
}

// ## Refusals

test "a request that's impossible is refused, ahead of a mistake in a fragment" with scenarios {
  with_project(maintained, waiting, () => {
    if each(false, true) { write_file("p/fragments/bad.md", "adds:\n") }
    requests: [(Str, Str)] = [
      ("2.0 --follows 1.0", "2.0 is already in releases.txt"),
      ("2#1 --follows 2.0", "a release's name is a letter or digit, and then those or . - _ +"),
      ("2.1 --follows 3.0", "3.0 isn't in releases.txt"),
      ("2.1 --follows 2.1", "2.1 isn't in releases.txt"),
      ("2.1 --follows 2.0 --also nope", "there's no fragment called nope"),
      ("2.1 --follows 2.0 --only ../releases.txt", "there's no fragment called ../releases.txt"),
      ("2.1 --follows 2.0 --also leap --only rows", "--also can't be used with --only"),
    ]
    command = each("draft", "cut")
    for (arguments, message) in requests {
      expect run_unchanging("{command} p {arguments}") == refusal(2, message)
    }

    for from in ["3.0", "2.1"] {
      expect run_unchanging("draft p 2.1 --follows 2.0 --from {from}")
        == refusal(2, "{from} isn't in releases.txt")
    }
  })
}

test "a release needs something to take, which may list it already" with scenarios {
  with_project(two_branches, crash_and_export, () => {
    expect run_unchanging("{each("draft", "cut")} p 2.1 --follows 2.0")
      == refusal(2, "there's nothing for 2.1 to take")

    write_file("p/fragments/pins.md", "adds: pins\nreleases: 2.1\n")
    expect run_unchanging("draft p 2.1 --follows 2.0").stdout
      == "# 2.1\n\nFollows 2.0.\n\n## Added\n\n- `pins`\n"
    expect run_command("check p") == refusal(1, "fragments/pins.md: 2.1 isn't in releases.txt")
  })
}

test "a mistake in the files as cut is refused in check's words" with scenarios {
  (fragment, message) = each(
    ("removes: nope\nreleases:\n", "a.md: in 2.1, no feature is called `nope`"),
    ("adds: x\nreleases: 3.0\n", "a.md: 3.0 isn't in releases.txt"),
    ("releases:\nadds:\n", "a.md:2: \"adds:\" has nothing after it"),
  )
  with_project(maintained, waiting, () => {
    write_file("p/fragments/a.md", fragment)
    expect run_unchanging("{each("draft", "cut")} p 2.1 --follows 2.0")
      == refusal(1, "fragments/{message}")
  })
}

test "a released fix can't come to be in another feature" with scenarios {
  with_project(maintained, waiting, () => {
    // In 2.0, `dump` is the past name of `grab`'s feature. On the branch, `dump` is still in use.
    write_file("p/fragments/grab.md", "adds: grab\nreleases: 1.0\n")
    write_file("p/fragments/to-dump.md", "renames: grab -> dump\nreleases: 2.0\n")
    write_file("p/fragments/to-pull.md", "renames: dump -> pull\nreleases: 2.0\n")
    write_file(
      "p/fragments/slow.md",
      "fixes: #7\nin: dump\nreleases: {each("2.0", "2.0, 1.0.2")}\n",
    )
    message = "with 1.0.2, \"in:\" would mean another feature than in its earlier releases"
    expect run_unchanging("{each("draft", "cut")} p 1.0.2 --follows 1.0.1 --only slow")
      == refusal(1, "fragments/slow.md: {message}")
  })
}

test "a backport to a branch that never had the fix's feature is refused" with scenarios {
  tree = "1.0\n2.0 follows 1.0\n1.0.1 follows 1.0  # Maintenance\n"
  with_project(tree, [], () => {
    write_file("p/fragments/search.md", "adds: search\nreleases: 2.0\n")
    write_file("p/fragments/accents.md", "fixes: #40\nin: search\nreleases: 2.0\n")
    write_file("p/fragments/crash.md", "fixes: #41\nreleases:\n")
    expect run_unchanging("cut p 1.0.2 --follows 1.0.1 --only crash --only accents")
      == refusal(1, "fragments/accents.md: 1.0.2 never had the feature that it fixes")
    expect run_command("check p")
      == CommandResult { stdout: "No mistakes in 3 releases and 3 fragments.\n" }
  })
}

// ## Fixes that are left behind

test "each fix at a branch's end is warned of once, unless its bug's fix is carried"
    with scenarios {
  written: [(Str, Str)] = [
    ("new", "adds: new\nreleases:\n"),
    ("a", "fixes: Slow \"start\"\nreleases: 1.0.1\n"),
    ("a-again", "fixes: Slow \"start\"\nreleases: 1.0.3\n"),
    ("both", "fixes: #1\nreleases: 1.0.1, 1.0.3\n"),
    ("dropped", "fixes: #2\nreleases: 1.0.1\n"),
    ("dropped-undo", "undoes: dropped\nreleases: 1.0.2\n"),
    ("reverted", "fixes: #3\nreleases: 1.0.1, 2.0\n"),
    ("reverted-undo", "undoes: reverted\nreleases:\n"),
    ("twin", "fixes: #4\nreleases: 1.0.1\n"),
    ("twin-main", "fixes: #4\nreleases:\n"),
  ]
  tree = "1.0\n2.0 follows 1.0\n1.0.1 follows 1.0\n1.0.2 follows 1.0.1\n1.0.3 follows 1.0\n"
  with_project(tree, written, () => {
    outcome = run_unchanging("draft p 2.1 --follows 2.0")
    expect outcome.exit_code == 0 and outcome.stderr == """
      relnotes: left behind: a-again fixes Slow "start"
      relnotes: left behind: a fixes Slow "start"
      relnotes: left behind: both fixes #1

      """
    expect run_command("draft p 2.1 --follows 2.0 --also a --also both").stderr == ""
    expect run_command("draft p 2.1 --follows 2.0 --only new").stderr == ""
  })
}

// ## Random cuts of random histories, compared with the same edits made by hand in a model

type Trial { before: Timeline, parent: Int, named: List<Int>, is_only: Bool }
type Verdict = cut | cut_with_warnings | nothing_to_take | mistake | moved_fix

// A timeline has the releases 0 to 6.
const new_release = 7

// Most of the timeline's waiting notes wouldn't fit, so they're often made into new features. A few
// notes list the new release already.
fn Trial.new(timeline: Timeline, edit rng: Rng) -> Trial {
  var before = timeline
  is_all_released = rng.below(4) == 0
  for id, edit note in before.notes {
    if note.releases.is_empty() and (is_all_released or rng.below(8) != 0) {
      note.act = :adds(100 + id)
      if is_all_released { note.releases = [0] }
    }

    if rng.below(200) == 0 { note.releases.push(new_release) }
  }

  ids = before.ids()
  scoped = ids.filter(id => before.notes[id].act is :fixes(_, some(_)))
  named = List
    .filled_by(rng.below(3), _ => rng.choice(if rng.below(2) == 0 { scoped } else { ids }))
    .filter_map(id => id)
  Trial { before, parent: rng.below(7), named, is_only: not named.is_empty() and rng.below(2) == 0 }
}

fn Trial.request(self) -> Request {
  names = @named.map(id => "{id}")
  request = Request { version: "{new_release}", parent: "{@parent}" }
  if @is_only { Request { ..request, only: names } } else { Request { ..request, also: names } }
}

fn Trial.by_hand(self) -> Timeline {
  var after = @before
  after.parents.push(@parent)
  for id, edit note in after.notes {
    if @named.has(id) or (note.releases.is_empty() and not @is_only) {
      note.releases.push_unique(new_release)
    }
  }

  after
}

fn Trial.earlier(self) -> Timeline {
  var earlier = @before
  for edit note in earlier.notes { note.releases.retain(release => release != new_release) }
  earlier
}

// A placeholder shows which feature a fix is taken to be in.
fn Trial.sources(self, timeline: Timeline) -> Sources {
  timeline.sources(id => if timeline.notes[id].act is :fixes(_, some(_)) {
    "step: Mend \{new-name}.\n"
  } else {
    "step: Do {id}.\n"
  })
}

fn Trial.check(self) -> Verdict {
  after = @by_hand()
  earlier = @earlier()
  takes_any = after.notes.any(note => note.releases.has(new_release))
  is_sound = after.faults().is_empty()
  moved = if is_sound {
    after.ids().filter(id => earlier.scope(id) is some(feature) and after.scope(id) != feature)
  } else {
    []
  }

  planned = plan(@sources(@before), @request()) catch failure {
    match failure {
      BadRequest(_) => {
        expect not takes_any
        return :nothing_to_take
      }
      Invalid(invalid) if is_sound => {
        expect invalid.problems.map(problem => copy problem.file)
          == moved.map(id => "fragments/{id}.md")
        return :moved_fix
      }
      Invalid(invalid) => {
        expect History.of(@sources(after)) fails Invalid(invalid)
        return :mistake
      }
    }
  }

  expect takes_any and is_sound and moved.is_empty()
  expect planned.sources == @sources(after)
  expect planned.left_behind == if @is_only { [] } else { stranded(after) }
  check_same_past(History.of(@sources(earlier)), planned.history)
  if planned.left_behind.is_empty() { :cut } else { :cut_with_warnings }
}

fn stranded(timeline: Timeline) -> List<LeftBehind> {
  ends = List
    .filled_by(timeline.parents.size, release => Int(release))
    .filter(release => not timeline.parents.has(release))
    .map(release => timeline.product(release))
  carried = timeline.product(new_release).seen
  var found = List<LeftBehind>()
  for id, note in timeline.notes {
    :fixes(bug, _) = note.act else continue
    is_carried = carried.any(other => timeline.notes[other].act is :fixes(same, _) and same == bug)
    if ends.any(end => end.active.has(id)) and not is_carried {
      found.push(LeftBehind { fragment: "{id}", bug: "#{bug}" })
    }
  }

  found
}

fn check_same_past(before: History, after: History) {
  for to in 0..new_release {
    expect documents.release_notes(after, to) == documents.release_notes(before, to)
    for from in 0..new_release {
      expect documents.upgrade_guide(after, from, to) == documents.upgrade_guide(before, from, to)
    }
  }
}

fn run_trials(seed: u64) -> List<Verdict> {
  var rng = random.new(seed)
  timeline = Timeline.sound(edit rng, 150)
  List.filled_by(8, _ => Trial.new(timeline, edit rng).check())
}

test "a cut is the edit that I'd make by hand, and leaves the earlier releases alone" (seed: u64) {
  _ = run_trials(seed)
}

// Few random cuts move a fix, so this looks for the backports that change what the model finds.
test "every backport that would move a fix is refused" {
  var verdicts = List<Verdict>()
  for seed in 0..100 {
    var rng = random.new(u64(seed))
    before = Timeline.sound(edit rng, 150)
    for id in 0..before.notes.size {
      feature = before.scope(id) else continue
      for parent in 0..new_release {
        trial = Trial { before, parent, named: [id], is_only: true }
        scope = trial.by_hand().scope(id) catch _ { continue }
        if scope is some(other) and other != feature { verdicts.push(trial.check()) }
      }
    }
  }

  expect verdicts.size >= 20 and verdicts.all(verdict => verdict == :moved_fix)
}

test "the trials reach every verdict" {
  verdicts = List.filled_by(60, seed => run_trials(u64(seed))).flat_map(found => found)
  expect Verdict.all.filter(verdict => not verdicts.has(verdict)) == []
}
