// These tests run the real main on a simulated machine.
import file_details
import sim
import server/scenarios {
  CommandResult, check_all_or_nothing, check_concurrent, main_host, read_file, run_command,
  write_file,
}

// Runs the scene on a machine whose folder p has this releases.txt, and these fragments, each with
// its name and text.
pub fn with_project(tree: Str, written: [(Str, Str)], scene: fn()) {
  paths = written.map(((name, _)) => "p/fragments/{name}.md")
  var files: List<(Str, [u8])> = [("p/releases.txt", tree), ("p/fragments/.gitkeep", "")]
  for at, (_, text) in written { files.push((paths[at], text)) }
  scenarios.run(main, autostart: false, files: files, scene)
}

// Every file in the project, hidden ones included, with its text.
pub fn project_files() -> Map<Text, Text> {
  var found = Map<Text, Text>()
  main_host().edit_disk(disk => {
    for path, contents in disk.files {
      if path.starts_with("p/") { found[path] = contents.utf8_lossy() }
    }
  })

  found
}

// Runs a command that mustn't change any file.
pub fn run_unchanging(command: Str) -> CommandResult {
  before = project_files()
  outcome = run_command(command)
  expect not before.is_empty() and project_files() == before
  outcome
}

pub fn refusal(exit_code: Int, message: Str) -> CommandResult {
  CommandResult { exit_code, stderr: "relnotes: {message}\n" }
}

// Some texts for releases.txt.
pub const up_to_1_2 = "1.0\n1.1 follows 1.0\n1.2 follows 1.1\n"
pub const up_to_1_4 = "1.0\n1.1 follows 1.0\n1.2 follows 1.1\n1.3 follows 1.2\n1.4 follows 1.3\n"
pub const up_to_2_0 = "1.0\n1.1 follows 1.0\n2.0 follows 1.1\n"

pub const with_branch =
  "1.0\n1.1 follows 1.0\n1.2 follows 1.1\n2.0 follows 1.2\n1.0.1 follows 1.0\n"

pub const two_branches = "\u{feff}1.0\n1.0.1 follows 1.0\n2.0 follows 1.0\n"

pub const crash_and_export: [(Str, Str)] = [
  ("crash", "fixes: #1\nreleases: 1.0.1\n\nNo crash.\n"),
  ("export", "adds: export\nreleases: 2.0\n"),
]

test "check reports each kind of failure with its own exit code" with scenarios {
  with_project(two_branches, crash_and_export, () => {
    expect run_command("check p")
      == CommandResult { stdout: "No mistakes in 3 releases and 2 fragments.\n" }
    expect run_command("check").exit_code == 2
    expect run_command("check q") == refusal(3, "q/releases.txt: no such file or folder")

    write_file("p/releases.txt", "1.0\n2.0\n")
    expect run_command("check p") == refusal(1, "releases.txt:2: say which release 2.0 follows")
  })
}

test "guide prints the net change in any direction" with scenarios {
  with_project(two_branches, crash_and_export, () => {
    expect run_command("guide p 1.0 2.0")
      == CommandResult { stdout: "# Upgrading from 1.0 to 2.0\n\n## Added\n\n- `export`\n" }
    expect run_command("guide p 2.0 2.0").stdout == "# Upgrading from 2.0 to 2.0\n\nNo changes.\n"
    expect run_command("guide p 2.0 1.0").stdout
      .starts_with("# Downgrading from 2.0 to 1.0\n\n## Removed\n\n- `export`")
    expect run_command("guide p 1.0.1 2.0").stdout == """
      # Moving from 1.0.1 to 2.0

      These versions are on different branches, which parted after 1.0.

      ## Warning: fixes that you lose

      - **#1**: No crash.
        It came in 1.0.1, and never reached the version that you're moving to.

      ## Added

      - `export`

      """
    expect run_command("guide p 1.0 3.0") == refusal(2, "3.0 isn't in releases.txt")
  })
}

test "notes prints one release, or all of them" with scenarios {
  with_project(two_branches, crash_and_export, () => {
    expect run_command("notes p 2.0")
      == CommandResult { stdout: "# 2.0\n\nFollows 1.0.\n\n## Added\n\n- `export`\n" }
    expect run_command("notes p 1.0").stdout == "# 1.0\n\nNo changes.\n"
    expect run_command("notes p 3.0").exit_code == 2
    expect run_command("notes p").stdout == """
      # Release notes

      ## 2.0

      Follows 1.0.

      ### Added

      - `export`

      ## 1.0.1

      Follows 1.0.

      ### Fixed

      - **#1**: No crash.

      ## 1.0

      No changes.

      """
  })
}

const build_command = "build p --out o --guide 1.0.1 2.0 --guide 1.0 2.0"

// Each file that `build_command` writes, and the command that prints the same text.
const built_files: [(Str, Str)] = [
  ("o/CHANGELOG.md", "notes p"),
  ("o/1.0/notes.md", "notes p 1.0"),
  ("o/1.0.1/notes.md", "notes p 1.0.1"),
  ("o/2.0/notes.md", "notes p 2.0"),
  ("o/2.0/from-1.0.md", "guide p 1.0 2.0"),
  ("o/2.0/from-1.0.1.md", "guide p 1.0.1 2.0"),
]

test "build writes the notes for every release, and the requested guides" with scenarios {
  with_project(two_branches, crash_and_export, () => {
    expect run_command(build_command) == CommandResult {}
    for (file, command) in built_files { expect read_file(file) == run_command(command).stdout }
  })
}

test "build writes nothing after a mistake, and never among the fragments" with scenarios {
  with_project(two_branches, crash_and_export, () => {
    expect run_command("build p --out o --guide 1.0 3.0").exit_code == 2
    expect run_command("build p --out p/fragments")
      == refusal(2, "--out can't be in the folder of fragments")

    write_file("p/fragments/bad.md", "removes: import\nreleases: 2.0\n")
    expect run_command(build_command)
      == refusal(1, "fragments/bad.md: in 2.0, no feature is called `import`")

    expect read_file("o/1.0/notes.md") is none and read_file("p/fragments/CHANGELOG.md") is none
  })
}

test "whatever fails, each file is whole or missing, and success means all are there"
    with scenarios {
  with_project(two_branches, crash_and_export, () => {
    var exit_code = 1
    simulate(() => { exit_code = run_command(build_command).exit_code })
    for (file, command) in built_files {
      written = read_file(file)
      expect written == run_command(command).stdout or (written is none and exit_code != 0)
    }
  })
}

test "two builds can write to one folder at once" with scenarios {
  with_project(two_branches, crash_and_export, () => {
    check_concurrent(build_command, "build p --out o --guide 2.0 1.0")
  })
}

// Expects what the guide has below its title, in a project with just this fragment.
fn expect_guide(fragment: Str, sections: Str) {
  with_project(up_to_2_0, [("a", fragment)], () => {
    expect run_command("guide p 1.0 2.0")
      == CommandResult { stdout: "# Upgrading from 1.0 to 2.0\n\n{sections}\n" }
  })
}

test "a step keeps its nesting" with scenarios {
  fragment = """
    adds: tls
    releases: 1.1
    step: Put this in config.yml:
      ```yaml
      server:
        tls: true
      ```

    """
  expect_guide(fragment, """
    ## Steps that you must take

    1. Put this in config.yml:
       ```yaml
       server:
         tls: true
       ```

    ## Added

    - `tls`
    """)
}

test "a step keeps a tab, and its names are filled in" with scenarios {
  with_project(up_to_2_0, [], () => {
    write_file("p/fragments/add.md", "adds: dump\nreleases: 1.0\n")
    write_file(
      "p/fragments/rename.md",
      """
        renames: dump -> export
        releases: 2.0
        step: In your Makefile:
            ~~~
            backup:
            \tapp \{new-name}
            ~~~

        """,
    )
    notes = """
      # 2.0

      Follows 1.1.

      ## Steps that you must take

      1. In your Makefile:
         ~~~
         backup:
         \tapp export
         ~~~

      ## Renamed

      - `dump` is now `export`

      """
    expect run_command("notes p 2.0") == CommandResult { stdout: notes }
  })
}

test "a blank line in a step's fenced block belongs to the step" with scenarios {
  fragment = """
    adds: db
    step: Run:
      ```sh
      app stop

      app migrate
      ```
    step: Start it again.
    releases: 1.1

    Keeps entries in a database.

    """
  sections = """
    ## Steps that you must take

    1. Run:
       ```sh
       app stop

       app migrate
       ```
    2. Start it again.

    ## Added

    - `db`: Keeps entries in a database.
    """
  expect_guide(fragment, sections)
}

test "a shorter fence doesn't close a step's block" with scenarios {
  fragment = """
    fixes: #7
    releases: 1.1
    step: Start each page with:
      ````md
      ```toc

      ```
      ````

    Pages have contents again.

    """
  sections = """
    ## Steps that you must take

    1. Start each page with:
       ````md
       ```toc

       ```
       ````

    ## Fixed

    - **#7**: Pages have contents again.
    """
  expect_guide(fragment, sections)
}

test "check finds a step's fence that's left open" with scenarios {
  with_project(up_to_2_0, [], () => {
    write_file(
      "p/fragments/db.md",
      "adds: db\nreleases: 1.1\nstep: Run:\n  ```sh\n  app stop\n\nKeeps entries in a database.\n",
    )
    expect run_command("check p")
      == refusal(1, "fragments/db.md:4: this fence isn't closed within its step's indented lines")
  })
}

test "a description that starts with indented code stands apart" with scenarios {
  fragment = "adds: find\nreleases: 2.0\n\n    app find cats\n      --limit 3\n\nFinds entries.\n"
  sections = """
    ## Added

    - `find`

          app find cats
            --limit 3

      Finds entries.
    """
  expect_guide(fragment, sections)
}

test "indented code after a step and a blank line is the description" with scenarios {
  fragment = """
    adds: find
    releases: 2.0
    step: Run `reindex` once,
          before the first search.

        app find cats

    """
  sections = """
    ## Steps that you must take

    1. Run `reindex` once,
       before the first search.

    ## Added

    - `find`

          app find cats
    """
  expect_guide(fragment, sections)
}

test "after a step that spells out its names, placeholders go on from there" with scenarios {
  written: [(Str, Str)] = [
    ("add", "adds: dump\nreleases: 1.0\n"),
    ("r1", "renames: dump -> save\nreleases: 1.1\nstep: Change `dump` to `save`.\n"),
    (
      "r2",
      "renames: save -> export\nreleases: 2.0\nstep: Change `\{old-name}` to `\{new-name}`.\n",
    ),
  ]
  stdout = """
    # Upgrading from 1.0 to 2.0

    ## Steps that you must take

    1. Change `dump` to `save`.
    2. Change `save` to `export`.

    ## Renamed

    - `dump` is now `export`

    """
  with_project(with_branch, written, () => {
    expect run_command("guide p 1.0 2.0") == CommandResult { stdout }
  })
}

const refixed: [(Str, Str)] = [
  ("f", "fixes: #12\nreleases: 1.1\nstep: Run `migrate wide`.\n"),
  ("fb", "fixes: #12\nreleases: 1.0.1\nstep: Run `migrate wide`.\n"),
  ("fu", "undoes: f\nreleases: 1.2\nstep: Run `migrate narrow`.\n\nToo slow.\n"),
  ("g", "fixes: #12\nreleases: 1.2\nstep: Run `index add`.\n"),
]

const across_branches = """
  # Moving from 1.0.1 to 2.0

  These versions are on different branches, which parted after 1.0.
  """

test "a backport gets the steps of its original's undo" with scenarios {
  stdout = """
    {across_branches}

    ## Steps that you must take

    1. Run `migrate narrow`.
    2. Run `index add`.

    """
  with_project(with_branch, refixed, () => {
    expect run_command("guide p 1.0.1 2.0") == CommandResult { stdout }
  })
}

test "a backport doesn't get the undo of another fix for its bug" with scenarios {
  undo: (Str, Str) = ("gu", "undoes: g\nreleases: 2.0\nstep: Run `index drop`.\n\nToo big.\n")
  stdout = """
    {across_branches}

    ## Steps that you must take

    1. Run `migrate narrow`.

    ## Warning: fixes that you lose

    - **#12**: Reverted in 1.2.
      Too slow.

    """
  with_project(with_branch, refixed + [undo], () => {
    expect run_command("guide p 1.0.1 2.0") == CommandResult { stdout }
  })
}

test "a name that only my branch has is freed before a rename takes it" with scenarios {
  written: [(Str, Str)] = [
    ("a", "adds: dump\nreleases: 1.0\n"),
    ("b", "adds: export\nreleases: 1.0.1\n"),
    ("r", "renames: dump -> export\nreleases: 2.0\nstep: Change `\{old-name}` to `\{new-name}`.\n"),
  ]
  stdout = """
    {across_branches}

    ## Steps that you must take

    1. Stop using `export` as you do now: that name passes to another feature.
    2. Change `dump` to `export`.

    ## Removed

    - `export`: It came in 1.0.1, and never reached the version that you're moving to.

    ## Renamed

    - `dump` is now `export`

    """
  with_project(with_branch, written, () => {
    expect run_command("guide p 1.0.1 2.0") == CommandResult { stdout }
  })
}

test "a fix's steps wait for its feature's, whatever their files are called" with scenarios {
  written: [(Str, Str)] = [
    ("fix", "fixes: #12\nin: search\nreleases: 1.1\nstep: Rebuild the index.\n"),
    ("search", "adds: search\nreleases: 1.1\nstep: Create the index.\n"),
  ]
  stdout = """
    # Upgrading from 1.0 to 2.0

    ## Steps that you must take

    1. Create the index.
    2. Rebuild the index.

    ## Added

    - `search`

    ## Fixed

    - **#12**

    """
  with_project(with_branch, written, () => {
    expect run_command("guide p 1.0 2.0") == CommandResult { stdout }
  })
}

test "a step and a description each keep their fenced code" with scenarios {
  fragment = """
    adds: range
    releases: 1.1
    step: Run this:

      ```sh
      app migrate
      ```

    Counts in strides:
    ```yaml
    step: 5
    ```

    """
  sections = """
    ## Steps that you must take

    1. Run this:

       ```sh
       app migrate
       ```

    ## Added

    - `range`: Counts in strides:
      ```yaml
      step: 5
      ```
    """
  expect_guide(fragment, sections)
}

test "check finds a description's fence that's left open" with scenarios {
  fragment = "fixes: #12\nreleases: 1.0.1\n\nUse:\n```\napp rows\n"
  with_project(with_branch, [("rows", fragment)], () => {
    expect run_command("check p") == refusal(1, "fragments/rows.md:5: this fence isn't closed")
  })
}

test "check finds a placeholder in a fix that's in no feature" with scenarios {
  fragment = "fixes: #12\nreleases: 1.1\nstep: Run `\{new-name}` again.\n"
  with_project(with_branch, [("rows", fragment)], () => {
    expect run_command("check p")
      == refusal(1, "fragments/rows.md: it has a placeholder, so rows needs an \"in:\" line")
  })
}

const maintained = "1.0\n2.0 follows 1.0\n1.0.1 follows 1.0  # Maintenance\n"

// Two fragments are waiting, and only the maintenance branch has the fix for #31.
const waiting: [(Str, Str)] = [
  ("dump", "adds: dump\nreleases: 1.0\n"),
  ("leap", "fixes: #31\nreleases: 1.0.1\n\nFebruary 29 can be opened.\n"),
  (
    "rename1",
    "renames: dump -> save\nreleases: 2.0\nstep: Change `\{old-name}` to `\{new-name}`.\n",
  ),
  ("rename2", "renames: save -> export\nreleases:\nstep: Change `\{old-name}` to `\{new-name}`.\n"),
  ("rows", "fixes: #12\nin: export\nreleases:\n\n`\{new-name}` keeps the last row.\n"),
]

const leap_warning = "relnotes: left behind: leap fixes #31\n"

test "draft prints the notes of the waiting fragments" with scenarios {
  stdout = """
    # 2.1

    Follows 2.0.

    ## Steps that you must take

    1. Change `save` to `export`.

    ## Renamed

    - `save` is now `export`

    ## Fixed

    - **#12**: `export` keeps the last row.

    """
  with_project(maintained, waiting, () => {
    expect run_unchanging("draft p 2.1 --follows 2.0")
      == CommandResult { stdout, stderr: leap_warning }
  })
}

test "draft prints a guide to the new release" with scenarios {
  stdout = """
    # Moving from 1.0.1 to 2.1

    These versions are on different branches, which parted after 1.0.

    ## Steps that you must take

    1. Change `dump` to `export`.

    ## Warning: fixes that you lose

    - **#31**: February 29 can be opened.
      It came in 1.0.1, and never reached the version that you're moving to.

    ## Renamed

    - `dump` is now `export`

    ## Fixed

    - **#12**: `export` keeps the last row.

    """
  with_project(maintained, waiting, () => {
    expect run_unchanging("draft p 2.1 --follows 2.0 --from 1.0.1")
      == CommandResult { stdout, stderr: leap_warning }
  })
}

test "a fragment is named with or without .md, and any number of times" with scenarios {
  with_project(maintained, waiting, () => {
    write_file("p/fragments/readme.md.md", "fixes: #5\nreleases:\n")
    names = each("leap --only readme.md", "leap.md --only leap --only readme.md.md")
    expect run_unchanging("draft p 2.1 --follows 2.0 --only {names}").stdout
      == "# 2.1\n\nFollows 2.0.\n\n## Fixed\n\n- **#31**: February 29 can be opened.\n- **#5**\n"
  })
}

test "a request that's impossible is refused, ahead of a mistake in a fragment" with scenarios {
  with_project(maintained, waiting, () => {
    if each(false, true) { write_file("p/fragments/bad.md", "adds:\n") }
    requests: [(Str, Str)] = [
      ("2.0 --follows 1.0", "2.0 is already in releases.txt"),
      ("2#1 --follows 2.0", "a release's name is a letter or digit, and then those or . - _ +"),
      ("2.1 --follows 3.0", "3.0 isn't in releases.txt"),
      ("2.1 --follows 2.1", "2.1 isn't in releases.txt"),
      ("2.1 --follows 2.0 --also nope", "there's no fragment called nope"),
      ("2.1 --follows 2.0 --only ../releases.txt", "there's no fragment called ../releases.txt"),
      ("2.1 --follows 2.0 --also leap --only rows", "--also can't be used with --only"),
    ]
    command = each("draft", "cut")
    for (arguments, message) in requests {
      expect run_unchanging("{command} p {arguments}") == refusal(2, message)
    }

    for from in ["3.0", "2.1"] {
      expect run_unchanging("draft p 2.1 --follows 2.0 --from {from}")
        == refusal(2, "{from} isn't in releases.txt")
    }
  })
}

test "a release needs something to take, which may list it already" with scenarios {
  with_project(two_branches, crash_and_export, () => {
    expect run_unchanging("{each("draft", "cut")} p 2.1 --follows 2.0")
      == refusal(2, "there's nothing for 2.1 to take")

    write_file("p/fragments/pins.md", "adds: pins\nreleases: 2.1\n")
    expect run_unchanging("draft p 2.1 --follows 2.0").stdout
      == "# 2.1\n\nFollows 2.0.\n\n## Added\n\n- `pins`\n"
    expect run_command("check p") == refusal(1, "fragments/pins.md: 2.1 isn't in releases.txt")
  })
}

test "a mistake in the files as cut is refused in check's words" with scenarios {
  (fragment, message) = each(
    ("removes: nope\nreleases:\n", "a.md: in 2.1, no feature is called `nope`"),
    ("adds: x\nreleases: 3.0\n", "a.md: 3.0 isn't in releases.txt"),
    ("releases:\nadds:\n", "a.md:2: \"adds:\" has nothing after it"),
  )
  with_project(maintained, waiting, () => {
    write_file("p/fragments/a.md", fragment)
    expect run_unchanging("{each("draft", "cut")} p 2.1 --follows 2.0")
      == refusal(1, "fragments/{message}")
  })
}

test "a released fix can't come to be in another feature" with scenarios {
  with_project(maintained, waiting, () => {
    // In 2.0, `dump` is the past name of `grab`'s feature. On the branch, `dump` is still in use.
    write_file("p/fragments/grab.md", "adds: grab\nreleases: 1.0\n")
    write_file("p/fragments/to-dump.md", "renames: grab -> dump\nreleases: 2.0\n")
    write_file("p/fragments/to-pull.md", "renames: dump -> pull\nreleases: 2.0\n")
    write_file(
      "p/fragments/slow.md",
      "fixes: #7\nin: dump\nreleases: {each("2.0", "2.0, 1.0.2")}\n",
    )
    message = "with 1.0.2, \"in:\" would mean another feature than in its earlier releases"
    expect run_unchanging("{each("draft", "cut")} p 1.0.2 --follows 1.0.1 --only slow")
      == refusal(1, "fragments/slow.md: {message}")
  })
}

test "the new release may be the only one that knows a fix's feature by its name" with scenarios {
  with_project(maintained, waiting, () => {
    listed = each("1.0.1", "1.0.1, 2.1")
    write_file("p/fragments/rows.md", "fixes: #12\nin: export\nreleases: {listed}\n")
    expect run_command("check p").exit_code == 1
    expect run_unchanging("draft p 2.1 --follows 2.0 --also rows").stdout.ends_with("- **#12**\n")
  })
}

test "each fix at a branch's end is warned of once, unless its bug's fix is carried"
    with scenarios {
  written: [(Str, Str)] = [
    ("new", "adds: new\nreleases:\n"),
    ("a", "fixes: Slow \"start\"\nreleases: 1.0.1\n"),
    ("a-again", "fixes: Slow \"start\"\nreleases: 1.0.3\n"),
    ("both", "fixes: #1\nreleases: 1.0.1, 1.0.3\n"),
    ("dropped", "fixes: #2\nreleases: 1.0.1\n"),
    ("dropped-undo", "undoes: dropped\nreleases: 1.0.2\n"),
    ("reverted", "fixes: #3\nreleases: 1.0.1, 2.0\n"),
    ("reverted-undo", "undoes: reverted\nreleases:\n"),
    ("twin", "fixes: #4\nreleases: 1.0.1\n"),
    ("twin-main", "fixes: #4\nreleases:\n"),
  ]
  tree = "1.0\n2.0 follows 1.0\n1.0.1 follows 1.0\n1.0.2 follows 1.0.1\n1.0.3 follows 1.0\n"
  with_project(tree, written, () => {
    outcome = run_unchanging("draft p 2.1 --follows 2.0")
    expect outcome.exit_code == 0 and outcome.stderr == """
      relnotes: left behind: a-again fixes Slow "start"
      relnotes: left behind: a fixes Slow "start"
      relnotes: left behind: both fixes #1

      """
    expect run_command("draft p 2.1 --follows 2.0 --also a --also both").stderr == ""
    expect run_command("draft p 2.1 --follows 2.0 --only new").stderr == ""
  })
}

const main_cut = "cut p 2.1 --follows 2.0 --also leap.md"
const backport_cut = "cut p 1.0.2 --follows 1.0.1 --only rows"

const main_notes = """
  # 2.1

  Follows 2.0.

  ## Steps that you must take

  1. Change `save` to `export`.

  ## Renamed

  - `save` is now `export`

  ## Fixed

  - **#31**: February 29 can be opened.
  - **#12**: `export` keeps the last row.

  """

// Returns what `main_cut` makes of the files in `waiting`.
fn after_main_cut(before: Map<Text, Text>) -> Map<Text, Text> {
  var after = before
  after["p/releases.txt"] += "2.1 follows 2.0\n"
  for name in ["leap", "rename2", "rows"] {
    edit text = after["p/fragments/{name}.md"]
    text = text.replace("1.0.1\n", "1.0.1, 2.1\n").replace("releases:\n", "releases: 2.1\n")
  }

  after
}

test "a main release is cut, and then a backport" with scenarios {
  with_project(maintained, waiting, () => {
    before = project_files()
    expect run_command(main_cut) == CommandResult { stdout: main_notes }
    expect project_files() == after_main_cut(before)
    expect run_unchanging(main_cut) == refusal(2, "2.1 is already in releases.txt")
    expect run_command(backport_cut) == CommandResult {
      stdout: "# 1.0.2\n\nFollows 1.0.1.\n\n## Fixed\n\n- **#12**: `dump` keeps the last row.\n",
    }

    stdout = """
      # Moving from 1.0.2 to 2.1

      These versions are on different branches, which parted after 1.0.

      ## Steps that you must take

      1. Change `dump` to `export`.

      ## Renamed

      - `dump` is now `export`

      """
    expect run_command("guide p 1.0.2 2.1") == CommandResult { stdout }
  })
}

test "what I read in a draft is what I get once I cut it" with scenarios {
  with_project(maintained, waiting, () => {
    request = each("2.0", "2.0 --also leap", "2.0 --only rename2", "1.0.1 --only dump")
    from = each("1.0", "1.0.1", "2.0")
    drafted_notes = run_unchanging("draft p new --follows {request}")
    drafted_guide = run_unchanging("draft p new --follows {request} --from {from}")
    expect drafted_notes.exit_code == 0 and drafted_guide.exit_code == 0
    expect run_command("cut p new --follows {request}") == drafted_notes
    expect run_command("notes p new").stdout == drafted_notes.stdout
    expect run_command("guide p {from} new").stdout == drafted_guide.stdout
  })
}

test "a cut keeps line endings, comments, marks and code that looks like a field" with scenarios {
  mark = each("", "\u{feff}")
  listed = "{mark}adds: search\r\nreleases: 2.1\r\n"
  pins = "{mark}adds: pins\r\nstep: Put this in app.yml:\r\n  ```yaml\r\n  releases:\r\n  ```\r\n"
  tree = "{mark}1.0\r\n2.0 follows 1.0  # Current"
  stdout = """
    # 2.1

    Follows 2.0.

    ## Steps that you must take

    1. Put this in app.yml:
       ```yaml
       releases:
       ```

    ## Added

    - `search`
    - `pins`

    """
  with_project(tree, [], () => {
    write_file("p/fragments/a.md", listed)
    write_file("p/fragments/b.md", "{pins}releases:\r\n")
    expect run_command("cut p 2.1 --follows 2.0") == CommandResult { stdout }
    expect read_file("p/releases.txt") == "{tree}\r\n2.1 follows 2.0\r\n"
    expect read_file("p/fragments/a.md") == listed
    expect read_file("p/fragments/b.md") == "{pins}releases: 2.1\r\n"
  })
}

test "a backport to a branch that never had the fix's feature is refused" with scenarios {
  tree = "1.0\n2.0 follows 1.0\n1.0.1 follows 1.0  # Maintenance\n"
  with_project(tree, [], () => {
    write_file("p/fragments/search.md", "adds: search\nreleases: 2.0\n")
    write_file("p/fragments/accents.md", "fixes: #40\nin: search\nreleases: 2.0\n")
    write_file("p/fragments/crash.md", "fixes: #41\nreleases:\n")
    expect run_unchanging("cut p 1.0.2 --follows 1.0.1 --only crash --only accents")
      == refusal(1, "fragments/accents.md: 1.0.2 never had the feature that it fixes")
    expect run_command("check p")
      == CommandResult { stdout: "No mistakes in 3 releases and 3 fragments.\n" }
  })
}

// Between the first fragment and releases.txt, it's only a draft that can show the state.
test "a cut that's stopped is finished by the same command, even if that's stopped too"
    with scenarios {
  set_time_limit(120s)
  with_project(maintained, waiting, () => {
    check_all_or_nothing(main_cut, reads: [main_cut.replace("cut", "draft")])
  })
}

fn readings(dir: Str) -> List<CommandResult?> {
  commands: List<Text> = ["check {dir}", "notes {dir}", "notes {dir} 2.1", "guide {dir} 1.0.1 2.1"]
  commands.map(command => reading(command))
}

// Returns none if the command refuses a fragment that lists 2.1 too early.
fn reading(command: Str) -> CommandResult? {
  outcome = run_command(command)
  is_early = outcome.exit_code == 1
    and outcome.stdout == ""
    and outcome.stderr.lines().all(line => line.ends_with(".md: 2.1 isn't in releases.txt"))
  if is_early { none } else { outcome }
}

test "whatever stops a cut, no text is lost and no half of a release is shown" with scenarios {
  with_project(maintained, waiting, () => {
    before = project_files()
    after = after_main_cut(before)
    for path, text in after { write_file("whole/{path}", text) }
    (read_before, read_after) = (readings("p"), readings("whole/p"))
    exit_code = simulate(() => run_command(main_cut).exit_code)

    // If the last sync failed, a power cut may yet take the whole release back between two
    // readings.
    for path, text in before {
      expect read_file(path) == text or read_file(path) == after[path]
    }

    for at, outcome in readings("p") {
      expect outcome == read_after[at]
        or (exit_code != 0 and (outcome is none or outcome == read_before[at]))
    }

    if read_file("p/releases.txt") != after["p/releases.txt"] {
      expect exit_code != 0
      expect run_command(main_cut) == CommandResult { stdout: main_notes }
    }

    expect project_files() == after
  })
}

test "a write that fails gives exit code 3, and prints no notes" with scenarios {
  with_project(maintained, waiting, () => {
    after = after_main_cut(project_files())
    path = each("p/fragments/leap.md", "p/fragments/rows.md", "p/releases.txt")
    set_mode(path, 0o444)
    expect run_command(main_cut) == refusal(3, "{path}: access is denied")
    set_mode(path, 0o644)
    expect run_command(main_cut) == CommandResult { stdout: main_notes }
    expect project_files() == after
  })
}

fn set_mode(path: Str, mode: Int) {
  main_host().run_function(() => file_details.chmod(system.any_path(path), mode))
}

test "two cuts at once take turns" with scenarios {
  with_project(maintained, waiting, () => {
    check_concurrent(main_cut, each(backport_cut, main_cut))
  })
}

test "a command that's overtaken by a cut shows all of the release, or none of it" with scenarios {
  with_project(maintained, waiting, () => {
    before = reading("notes p")
    operation = each(1..=20)
    (meanwhile, cut) = sim.pause_at_file_operation(
      operation,
      1m,
      () => reading("notes p"),
      _ => run_command(main_cut),
    )

    if operation == 20 { expect cut is none }  // So no operation was left out.
    expect meanwhile is none or meanwhile == before or meanwhile == reading("notes p")
  })
}

test "a cut doesn't overwrite what I save after it has read the files" with scenarios {
  with_project(maintained, waiting, () => {
    edited = "fixes: #12\nin: export\nreleases:\n\nBetter words.\n"
    (outcome, _) = sim.pause_at_file_operation(
      30,
      1m,
      () => run_command(main_cut),
      _ => write_file("p/fragments/rows.md", edited),
    )

    expect outcome.exit_code == 3 and outcome.stderr.contains("rows.md")
    expect read_file("p/fragments/rows.md") == edited
    expect run_command(main_cut).stdout.ends_with("- **#12**: Better words.\n")
  })
}

test "check finds a mistake in a quiet line, even before it's released" with scenarios {
  (fragment, message) = each(
    ("adds: tags\nquiet: yes\nreleases:\n", " only a fix can have a \"quiet:\" line"),
    ("fixes: #1\nquiet: true\nreleases: 1.1\n", "2: expected \"quiet: yes\" or \"quiet: no\""),
    (
      "fixes: #1\nreleases: 1.1\n\nquiet: yes\n",
      "4: \"quiet:\" belongs above the first blank line",
    ),
  )
  with_project(with_branch, [("a", fragment)], () => {
    expect run_command("check p") == refusal(1, "fragments/a.md:{message}")
  })
}

const add_save: (Str, Str) = ("add-save", "adds: save\nreleases: 1.0\n")

test "quiet fixes are counted after the others" with scenarios {
  written: [(Str, Str)] = [
    add_save,
    ("a", "fixes: #49\nquiet: yes\nreleases: 1.1\n\nA typo in the help.\n"),
    ("b", "fixes: #50\nreleases: 1.1\n\nLarge files open again.\n"),
    ("c", "fixes: #52\nquiet: yes\nreleases: 1.1\n\nA log line is clearer.\n"),
    ("d", "fixes: #53\nquiet: no\nreleases: 1.1\n\nDates sort properly.\n"),
  ]
  notes = """
    # 1.1

    Follows 1.0.

    ## Fixed

    - **#50**: Large files open again.
    - **#53**: Dates sort properly.
    - 2 minor fixes

    """
  with_project(with_branch, written, () => {
    expect run_command("notes p 1.1") == CommandResult { stdout: notes }
  })
}

test "a quiet fix's steps are still given" with scenarios {
  fragment = """
    quiet: yes
    fixes: #60
    in: save
    releases: 1.1
    step: Clear the cache of `\{new-name}`.

    The cache has a tidier layout.

    """
  notes = """
    # 1.1

    Follows 1.0.

    ## Steps that you must take

    1. Clear the cache of `save`.

    ## Fixed

    - 1 minor fix

    """
  with_project(with_branch, [add_save, ("cache", fragment)], () => {
    expect run_command("notes p 1.1") == CommandResult { stdout: notes }
  })
}

test "it's the fragment that's quiet, and not the bug" with scenarios {
  changelog = """
    # Release notes

    ## 1.0.1

    Follows 1.0.

    ### Fixed

    - 1 minor fix

    ## 1.1

    Follows 1.0.

    ### Fixed

    - **#7**: The timer was rewritten.

    ## 1.0

    ### Added

    - `save`

    """
  timer: [(Str, Str)] = [
    ("add-save", "adds: save\nreleases: 1.0\n"),
    ("main", "fixes: #7\nreleases: 1.1\n\nThe timer was rewritten.\n"),
    ("port", "fixes: #7\nquiet: yes\nreleases: 1.0.1\n\nThe timer waits longer.\n"),
  ]
  with_project("1.0\n1.1 follows 1.0\n1.0.1 follows 1.0\n", timer, () => {
    expect run_command("notes p") == CommandResult { stdout: changelog }
    expect run_command("build p --out o --guide 1.0 1.0.1") == CommandResult {}
    expect read_file("o/CHANGELOG.md") == changelog
    expect read_file("o/1.0.1/from-1.0.md")
      == "# Upgrading from 1.0 to 1.0.1\n\n## Fixed\n\n- 1 minor fix\n"

    // Either way, the reader has a fix for the bug already.
    expect run_command("guide p {each("1.0.1 1.1", "1.1 1.0.1")}").stdout
      .ends_with("\nNo changes.\n")
  })
}

test "a guide counts the quiet fixes of all its releases" with scenarios {
  written: [(Str, Str)] = [
    add_save,
    ("a", "fixes: #1\nquiet: yes\nreleases: 1.1\n"),
    ("b", "fixes: #2\nquiet: yes\nreleases: 1.2\n"),
    ("c", "fixes: #3\nquiet: yes\nreleases: 1.2\n"),
    ("d", "fixes: #4\nquiet: yes\nreleases:\n"),
    ("tags", "adds: tags\nreleases: 1.2\n"),
  ]
  with_project(with_branch, written, () => {
    expect run_command("guide p 1.0 1.2") == CommandResult {
      stdout: "# Upgrading from 1.0 to 1.2\n\n## Added\n\n- `tags`\n\n## Fixed\n\n- 3 minor fixes\n",
    }
  })
}

test "a draft and a cut count quiet fixes" with scenarios {
  unreleased: [(Str, Str)] = [
    ("add-save", "adds: save\nreleases: 1.0\n"),
    ("a", "fixes: #1\nreleases:\nquiet: yes\n\nA typo.\n"),
    ("b", "fixes: #2\nreleases:\n\nNo more crashes.\n"),
  ]
  notes = "# 1.1\n\nFollows 1.0.\n\n## Fixed\n\n- **#2**: No more crashes.\n- 1 minor fix\n"
  with_project("1.0\n", unreleased, () => {
    expect run_unchanging("draft p 1.1 --follows 1.0") == CommandResult { stdout: notes }
    expect run_command("cut p 1.1 --follows 1.0") == CommandResult { stdout: notes }
    expect read_file("p/fragments/a.md") == "fixes: #1\nreleases: 1.1\nquiet: yes\n\nA typo.\n"
  })
}

test "a quiet fix that's lost or left behind is still called out" with scenarios {
  written: [(Str, Str)] = [
    ("leap", "fixes: #31\nquiet: yes\nreleases: 1.0.1\n\nA typo.\n"),
    ("tags", "adds: tags\nreleases:\n"),
  ]
  guide = """
    # Moving from 1.0.1 to 2.0

    These versions are on different branches, which parted after 1.0.

    ## Warning: fixes that you lose

    - **#31**: A typo.
      It came in 1.0.1, and never reached the version that you're moving to.

    """
  with_project(with_branch, written, () => {
    expect run_command("guide p 1.0.1 2.0") == CommandResult { stdout: guide }
    expect run_command("draft p 2.1 --follows 2.0").stderr == leap_warning
  })
}

test "my fix is undone before its replacement, though that landed twice" with scenarios {
  written: [(Str, Str)] = [
    ("old", "fixes: #7\nreleases: 1.0, 1.2\nstep: Create the index on names.\n"),
    ("drop", "undoes: old\nreleases: 1.1, 1.3\nstep: Drop the index.\n"),
    ("new", "fixes: #7\nreleases: 1.1, 1.3\nstep: Create the index on ids.\n"),
    ("back", "undoes: new\nreleases: 1.2\nstep: Drop the index.\n"),
  ]
  stdout = """
    # Upgrading from 1.0 to 1.3

    ## Steps that you must take

    1. Drop the index.
    2. Create the index on ids.

    """
  with_project(up_to_1_4, written, () => {
    expect run_command("guide p 1.0 1.3") == CommandResult { stdout }
  })
}

test "my backport is undone before an older fix is brought back" with scenarios {
  written: [(Str, Str)] = [
    ("f", "fixes: #1\nreleases: 1.1\nstep: Create the index on names.\n"),
    ("f-undo", "undoes: f\nreleases: 1.2\nstep: Drop the index on names.\n"),
    ("g", "fixes: #1\nreleases: 1.2, 1.0.1\nstep: Create the index on ids.\n"),
    ("g-undo", "undoes: g\nreleases: 2.0\nstep: Drop every index.\n"),
    ("redo", "undoes: f-undo\nreleases: 2.0\nstep: Restart the server.\n"),
  ]
  stdout = "{across_branches}\n\n" + """
    ## Steps that you must take

    1. Drop every index.
    2. Create the index on names.
    3. Restart the server.

    """
  with_project(with_branch, written, () => {
    expect run_command("guide p 1.0.1 2.0") == CommandResult { stdout }
  })
}

test "a feature that landed three times is still added before it's mended" with scenarios {
  written: [(Str, Str)] = [
    ("add", "adds: search\nreleases: 1.0, 1.2, 1.4\nstep: Create the index.\n"),
    ("pull", "undoes: add\nreleases: 1.1, 1.3\n"),
    ("fix", "fixes: #8\nin: search\nreleases: 1.2\nstep: Rebuild the index.\n"),
  ]
  stdout = """
    # Upgrading from 1.1 to 1.4

    ## Steps that you must take

    1. Create the index.
    2. Rebuild the index.

    ## Added

    - `search`

    ## Fixed

    - **#8**

    """
  with_project(up_to_1_4, written, () => {
    expect run_command("guide p 1.1 1.4") == CommandResult { stdout }
  })
}

test "a new or removed feature is renamed, if its step spells out a name in between"
    with scenarios {
  written: [(Str, Str)] = [
    ("add-ftp", "adds: ftp\nreleases: 1.0\n"),
    ("add-x", "adds: x\nreleases: 1.1\nstep: Create x.conf.\n"),
    ("rename-ftp", "renames: ftp -> sync\nreleases: 1.1\nstep: Move ftp.conf to sync.conf.\n"),
    ("remove-sync", "removes: sync\nreleases: 1.2\nstep: Delete sync.conf.\n"),
    ("rename-x", "renames: x -> y\nreleases: 1.2\nstep: Move x.conf to y.conf.\n"),
  ]
  stdout = """
    # Upgrading from 1.0 to 1.2

    ## Steps that you must take

    1. Create x.conf.
    2. Move ftp.conf to sync.conf.
    3. Delete sync.conf.
    4. Move x.conf to y.conf.

    ## Removed

    - `ftp`

    ## Added

    - `y`

    """
  with_project(up_to_1_4, written, () => {
    expect run_command("guide p 1.0 1.2") == CommandResult { stdout }
  })
}

test "once a fix spells out a name in between, each step has the name of its day" with scenarios {
  move = `step: Move {old-name}.conf to {new-name}.conf.`
  (first, second) =
    ("renames: x -> y\nreleases: 1.2\n{move}", "renames: y -> z\nreleases: 1.4\n{move}")
  written: [(Str, Str)] = [
    (
      "add",
      "adds: x\nreleases: 1.1\nstep: Create \{new-name}.conf.\n\nSet it up in \{new-name}.conf.\n",
    ),
    ("r1", first),
    ("fix", "fixes: #1\nin: y\nreleases: 1.3\nstep: Set a limit in y.conf.\n"),
    ("r2", second),
  ]
  stdout = """
    # Upgrading from 1.0 to 1.4

    ## Steps that you must take

    1. Create x.conf.
    2. Move x.conf to y.conf.
    3. Set a limit in y.conf.
    4. Move y.conf to z.conf.

    ## Added

    - `z`: Set it up in z.conf.

    ## Fixed

    - **#1**

    """
  with_project(up_to_1_4, written, () => {
    expect run_command("guide p 1.0 1.4") == CommandResult { stdout }
  })
}

test "a name that's used while my feature is removed is stopped, if no step frees it"
    with scenarios {
  written: [(Str, Str)] = [
    ("x", "adds: x\nreleases: 1.0\n"),
    ("y", "adds: y\nreleases: 1.0\n"),
    ("drop", "{each("removes: y", "undoes: y")}\nreleases: 1.1\n"),
    ("r1", "renames: x -> y\nreleases: 1.1\nstep: Change x to y.\n"),
    ("r2", "renames: y -> z\nreleases: 1.2\nstep: Change y to z.\n"),
    ("back", "undoes: drop\nreleases: 1.2\n"),
    ("r3", "renames: y -> x\nreleases: 1.3\nstep: Change y to x.\n"),
  ]
  stdout = """
    # Upgrading from 1.0 to 1.3

    ## Steps that you must take

    1. Stop using `y` as you do now: that name passes to another feature.
    2. Change x to y.
    3. Change y to z.
    4. Change y to x.

    ## Renamed

    - `x` is now `z`
    - `y` is now `x`

    """
  with_project(up_to_1_4, written, () => {
    expect run_command("guide p 1.0 1.3") == CommandResult { stdout }
  })
}

fn make_link(target: Str, at: Str) {
  main_host().run_function(() => {
    io.make_folders(system.any_path(at.cut_last('/').0))
    file_details.make_symlink(system.any_path(target), system.any_path(at))
  })
}

test "build doesn't overwrite releases.txt through a link" with scenarios {
  with_project(two_branches, crash_and_export, () => {
    make_link("releases.txt", "p/CHANGELOG.md")
    expect run_unchanging("build p --out p")
      == refusal(2, "p/CHANGELOG.md is a link, so it can't be written")
  })
}

test "check finds a quiet fix whose command would be lost in its description" with scenarios {
  fragment = "fixes: #1\nquiet: yes\nreleases: 1.1\nstep: Run this once:\n\n    app reindex\n"
  with_project(with_branch, [("stale-index", fragment)], () => {
    expect run_command("check p") == refusal(
      1,
      "fragments/stale-index.md:6: a quiet fix's description isn't printed: make this part of the step",
    )
  })
}

test "a heading stands apart from its label, and a fence doesn't close after four spaces"
    with scenarios {
  written: [(Str, Str)] = [
    ("a", "adds: pins\nreleases: 1.1\n\n#### Pinning\nKeeps an entry on top.\n"),
    ("b", "adds: pages\nreleases: 1.1\n\nA page may hold code:\n```\nSample:\n    ```\n```\n"),
    ("c", "adds: tags\nreleases: 1.1\n\n#12 asked for these.\n"),
  ]
  stdout = """
    # 1.1

    Follows 1.0.

    ## Added

    - `pins`

      #### Pinning
      Keeps an entry on top.
    - `pages`: A page may hold code:
      ```
      Sample:
          ```
      ```
    - `tags`: #12 asked for these.

    """
  with_project(with_branch, written, () => {
    expect run_command("notes p 1.1") == CommandResult { stdout }
  })
}

test "a downgrade warns of the fixes that I lose, and reverses the renames" with scenarios {
  written: [(Str, Str)] = [
    ("dump", "adds: dump\nreleases: 1.0\n"),
    (
      "rename",
      "renames: dump -> export\nreleases: 1.1\nstep: Change \{old-name} to \{new-name}.\n",
    ),
    ("tags", "adds: tags\nreleases: 1.2\n\nGroups entries.\n"),
    ("dates", "fixes: #5\nreleases: 1.2\n\nDates sort properly.\n"),
  ]
  stdout = """
    # Downgrading from 1.2 to 1.0

    ## Warning: fixes that you lose

    - **#5**: Dates sort properly.
      It came in 1.2, and never reached the version that you're moving to.

    ## Removed

    - `tags`: It came in 1.2, and never reached the version that you're moving to.

    ## Renamed

    - `export` is now `dump`

    """
  with_project(up_to_1_2, written, () => {
    expect run_command("guide p 1.2 1.0") == CommandResult { stdout }
  })
}

test "I get the steps of my fix's undo, and none of a feature that came and went" with scenarios {
  written: [(Str, Str)] = [
    ("cache", "fixes: #3\nreleases: 1.0\n\nSearches are quick again.\n"),
    (
      "cache-undo",
      "undoes: cache\nreleases: 1.1\nstep: Delete the cache.\n\nIt gave stale results.\n",
    ),
    ("themes", "adds: themes\nreleases: 1.1\nstep: Choose a theme.\n"),
    ("themes-fix", "fixes: #4\nin: themes\nreleases: 1.1\nstep: Reload the theme.\n"),
    ("themes-gone", "removes: themes\nreleases: 1.2\nstep: Delete your themes.\n"),
  ]
  stdout = """
    # Upgrading from 1.0 to 1.2

    ## Steps that you must take

    1. Delete the cache.

    ## Warning: fixes that you lose

    - **#3**: Searches are quick again.
      Reverted in 1.1.
      It gave stale results.

    """
  with_project(up_to_1_2, written, () => {
    expect run_command("guide p 1.0 1.2") == CommandResult { stdout }
  })
}

test "a trade's spare name isn't one that a new feature takes" with scenarios {
  written: [(Str, Str)] = [
    ("add-x", "adds: x\nreleases: 1.0\n"),
    ("add-y", "adds: y\nreleases: 1.0\n"),
    ("r1", "renames: x -> t\nreleases: 1.1\nstep: Change \{old-name} to \{new-name}.\n"),
    ("r2", "renames: y -> x\nreleases: 1.1\nstep: Change \{old-name} to \{new-name}.\n"),
    ("r3", "renames: t -> y\nreleases: 1.1\nstep: Change \{old-name} to \{new-name}.\n"),
    ("new-t", "adds: t\nreleases: 1.2\nstep: Set up \{new-name}.\n"),
  ]
  stdout = """
    # Upgrading from 1.0 to 1.2

    ## Steps that you must take

    1. Change x to t_tmp.
    2. Change y to x.
    3. Change t_tmp to y.
    4. Set up t.

    ## Renamed

    - `x` is now `y`
    - `y` is now `x`

    ## Added

    - `t`

    """
  with_project(up_to_1_2, written, () => {
    expect run_command("guide p 1.0 1.2") == CommandResult { stdout }
  })
}

test "a round trip's steps surround the fix that spells out its name" with scenarios {
  written: [(Str, Str)] = [
    ("add-x", "adds: x\nreleases: 1.0\n"),
    ("r1", "renames: x -> t\nreleases: 1.1\nstep: Change \{old-name} to \{new-name}.\n"),
    ("size", "fixes: #6\nin: t\nreleases: 1.1\nstep: Set a limit in t.conf.\n"),
    ("r2", "renames: t -> x\nreleases: 1.2\nstep: Change \{old-name} to \{new-name}.\n"),
  ]
  stdout = """
    # Upgrading from 1.0 to 1.2

    ## Steps that you must take

    1. Change x to t.
    2. Set a limit in t.conf.
    3. Change t to x.

    ## Fixed

    - **#6**

    """
  with_project(up_to_1_2, written, () => {
    expect run_command("guide p 1.0 1.2") == CommandResult { stdout }
  })
}

test "a guide across branches counts only the quiet fixes that I gain" with scenarios {
  written: [(Str, Str)] = [
    ("typo", "fixes: #8\nquiet: yes\nreleases: 1.0.1\n\nThe help is spelled properly.\n"),
    ("margin", "fixes: #9\nquiet: yes\nreleases: 1.0.1, 1.1\n"),
    ("comma", "fixes: #10\nquiet: yes\nreleases: 1.2\n"),
  ]
  stdout = """
    # Moving from 1.0.1 to 1.2

    These versions are on different branches, which parted after 1.0.

    ## Warning: fixes that you lose

    - **#8**: The help is spelled properly.
      It came in 1.0.1, and never reached the version that you're moving to.

    ## Fixed

    - 1 minor fix

    """
  with_project(up_to_1_2 + "1.0.1 follows 1.0\n", written, () => {
    expect run_command("guide p 1.0.1 1.2") == CommandResult { stdout }
  })
}

test "a feature that's brought back has the steps of its return, and not of its addition"
    with scenarios {
  written: [(Str, Str)] = [
    ("ftp", "adds: ftp\nreleases: 1.0\nstep: Open port 21.\n\nCopies entries to a server.\n"),
    ("ftp-gone", "removes: ftp\nreleases: 1.1\n"),
    (
      "ftp-back",
      "undoes: ftp-gone\nreleases: 1.2\nstep: Switch \{new-name} on again.\n\nMany people missed it.\n",
    ),
  ]
  stdout = """
    # 1.2

    Follows 1.1.

    ## Steps that you must take

    1. Switch ftp on again.

    ## Added

    - `ftp`: Copies entries to a server.
      Restored in 1.2.
      Many people missed it.

    """
  with_project(up_to_1_2, written, () => {
    expect run_command("notes p 1.2") == CommandResult { stdout }
  })
}

test "a mistake on another branch stops a release's notes" with scenarios {
  written: [(Str, Str)] = [
    ("tags", "adds: tags\nreleases: 1.1\n"),
    ("labels", "renames: tags -> labels\nreleases: 1.2, 1.0.1\n"),
  ]
  with_project(up_to_1_2 + "1.0.1 follows 1.0\n", written, () => {
    expect run_command("notes p 1.2")
      == refusal(1, "fragments/labels.md: in 1.0.1, no feature is called `tags`")
  })
}

test "build refuses a guide to a release that doesn't exist" with scenarios {
  written: [(Str, Str)] = [("tags", "adds: tags\nreleases: 1.1\n")]
  with_project(up_to_1_2, written, () => {
    expect run_command("build p --out site --guide 1.0 3.0")
      == refusal(2, "3.0 isn't in releases.txt")
  })
}
