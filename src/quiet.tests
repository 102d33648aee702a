// Quiet fixes. The random tests of them are with their generators, in documents.tests and
// pasting.tests.
import server/scenarios { CommandResult, read_file, run_command }
import ./cutting { leap_warning }
import ./fragments { Fragment, mistake_in, parse }
import ./guide { Entry, Guide }
import ./main { refusal, run_unchanging, up_to_1_2, with_branch, with_project }
import ./markdown { sections }

// ## Marking a fix as quiet

test "a fix is quiet only if it says so" {
  plain = parse("a.md", "fixes: #1\nreleases:")
  expect not plain.is_quiet and parse("a.md", "fixes: #1\nquiet: no\nreleases:") == plain
  text = each("quiet: yes\nfixes: #1\nreleases:", "fixes: #1\r\nreleases:\r\nquiet:yes \r\n")
  expect parse("a.md", text) == Fragment { ..plain, is_quiet: true }
}

test "quiet has to be yes or no" {
  expect mistake_in("quiet: {each("true", "Yes", "NO", "yes no", "yes # A typo")}")
    == "1: expected \"quiet: yes\" or \"quiet: no\""
  expect mistake_in("quiet:") == "1: \"quiet:\" has nothing after it"
}

test "quiet is given once, among the fields of a fix" {
  field = each("quiet: yes", "quiet: no")
  change = each("adds: x", "removes: x", "renames: x -> y", "undoes: b")
  expect mistake_in("{field}\n{change}\nreleases:") == "only a fix can have a \"quiet:\" line"
  expect mistake_in("{field}\n{field}") == "2: \"quiet:\" is given twice"
  expect mistake_in("fixes: #1\n\n{field}") == "3: \"quiet:\" belongs above the first blank line"
}

test "quiet isn't a field in a step or in code" {
  fragment = parse("a.md", "fixes: #1\nreleases:\nstep: Set:\n  quiet: yes\n\n```\nquiet: yes\n```")
  expect not fragment.is_quiet and fragment.steps == ["Set:\nquiet: yes"]
  expect fragment.description == "```\nquiet: yes\n```"
}

test "check finds a mistake in a quiet line, even before it's released" with scenarios {
  (fragment, message) = each(
    ("adds: tags\nquiet: yes\nreleases:\n", " only a fix can have a \"quiet:\" line"),
    ("fixes: #1\nquiet: true\nreleases: 1.1\n", "2: expected \"quiet: yes\" or \"quiet: no\""),
    (
      "fixes: #1\nreleases: 1.1\n\nquiet: yes\n",
      "4: \"quiet:\" belongs above the first blank line",
    ),
  )
  with_project(with_branch, [("a", fragment)], () => {
    expect run_command("check p") == refusal(1, "fragments/a.md:{message}")
  })
}

test "check finds a quiet fix whose command would be lost in its description" with scenarios {
  fragment = "fixes: #1\nquiet: yes\nreleases: 1.1\nstep: Run this once:\n\n    app reindex\n"
  with_project(with_branch, [("stale-index", fragment)], () => {
    expect run_command("check p") == refusal(
      1,
      "fragments/stale-index.md:6: a quiet fix's description isn't printed: make this part of the step",
    )
  })
}

// ## Counting

const add_save: (Str, Str) = ("add-save", "adds: save\nreleases: 1.0\n")

test "quiet fixes are counted after the others" with scenarios {
  written: [(Str, Str)] = [
    add_save,
    ("a", "fixes: #49\nquiet: yes\nreleases: 1.1\n\nA typo in the help.\n"),
    ("b", "fixes: #50\nreleases: 1.1\n\nLarge files open again.\n"),
    ("c", "fixes: #52\nquiet: yes\nreleases: 1.1\n\nA log line is clearer.\n"),
    ("d", "fixes: #53\nquiet: no\nreleases: 1.1\n\nDates sort properly.\n"),
  ]
  notes = """
    # 1.1

    Follows 1.0.

    ## Fixed

    - **#50**: Large files open again.
    - **#53**: Dates sort properly.
    - 2 minor fixes

    """
  with_project(with_branch, written, () => {
    expect run_command("notes p 1.1") == CommandResult { stdout: notes }
  })
}

test "quiet fixes are counted in the last bullet" {
  (count, last) = each((1, "- 1 minor fix"), (2, "- 2 minor fixes"), (1200, "- 1200 minor fixes"))
  quiet = List.filled_by(count, bug => Entry {
    difference: :fixed("#{bug}"),
    paragraphs: ["A typo."],
    is_quiet: true,
  })

  announced = Entry { difference: :fixed("Crash"), paragraphs: ["```\nx()\n```"] }
  expect sections(Guide { entries: quiet }, 2) == "\n## Fixed\n\n{last}\n"
  expect sections(Guide { entries: quiet + [announced] }, 2)
    == "\n## Fixed\n\n- **Crash**\n\n  ```\n  x()\n  ```\n{last}\n"
}

test "a guide counts the quiet fixes of all its releases" with scenarios {
  written: [(Str, Str)] = [
    add_save,
    ("a", "fixes: #1\nquiet: yes\nreleases: 1.1\n"),
    ("b", "fixes: #2\nquiet: yes\nreleases: 1.2\n"),
    ("c", "fixes: #3\nquiet: yes\nreleases: 1.2\n"),
    ("d", "fixes: #4\nquiet: yes\nreleases:\n"),
    ("tags", "adds: tags\nreleases: 1.2\n"),
  ]
  with_project(with_branch, written, () => {
    expect run_command("guide p 1.0 1.2") == CommandResult {
      stdout: "# Upgrading from 1.0 to 1.2\n\n## Added\n\n- `tags`\n\n## Fixed\n\n- 3 minor fixes\n",
    }
  })
}

test "a guide across branches counts only the quiet fixes that I gain" with scenarios {
  written: [(Str, Str)] = [
    ("typo", "fixes: #8\nquiet: yes\nreleases: 1.0.1\n\nThe help is spelled properly.\n"),
    ("margin", "fixes: #9\nquiet: yes\nreleases: 1.0.1, 1.1\n"),
    ("comma", "fixes: #10\nquiet: yes\nreleases: 1.2\n"),
  ]
  stdout = """
    # Moving from 1.0.1 to 1.2

    These versions are on different branches, which parted after 1.0.

    ## Warning: fixes that you lose

    - **#8**: The help is spelled properly.
      It came in 1.0.1, and never reached the version that you're moving to.

    ## Fixed

    - 1 minor fix

    """
  with_project(up_to_1_2 + "1.0.1 follows 1.0\n", written, () => {
    expect run_command("guide p 1.0.1 1.2") == CommandResult { stdout }
  })
}

test "a draft and a cut count quiet fixes" with scenarios {
  unreleased: [(Str, Str)] = [
    ("add-save", "adds: save\nreleases: 1.0\n"),
    ("a", "fixes: #1\nreleases:\nquiet: yes\n\nA typo.\n"),
    ("b", "fixes: #2\nreleases:\n\nNo more crashes.\n"),
  ]
  notes = "# 1.1\n\nFollows 1.0.\n\n## Fixed\n\n- **#2**: No more crashes.\n- 1 minor fix\n"
  with_project("1.0\n", unreleased, () => {
    expect run_unchanging("draft p 1.1 --follows 1.0") == CommandResult { stdout: notes }
    expect run_command("cut p 1.1 --follows 1.0") == CommandResult { stdout: notes }
    expect read_file("p/fragments/a.md") == "fixes: #1\nreleases: 1.1\nquiet: yes\n\nA typo.\n"
  })
}

test "it's the fragment that's quiet, and not the bug" with scenarios {
  changelog = """
    # Release notes

    ## 1.0.1

    Follows 1.0.

    ### Fixed

    - 1 minor fix

    ## 1.1

    Follows 1.0.

    ### Fixed

    - **#7**: The timer was rewritten.

    ## 1.0

    ### Added

    - `save`

    """
  timer: [(Str, Str)] = [
    ("add-save", "adds: save\nreleases: 1.0\n"),
    ("main", "fixes: #7\nreleases: 1.1\n\nThe timer was rewritten.\n"),
    ("port", "fixes: #7\nquiet: yes\nreleases: 1.0.1\n\nThe timer waits longer.\n"),
  ]
  with_project("1.0\n1.1 follows 1.0\n1.0.1 follows 1.0\n", timer, () => {
    expect run_command("notes p") == CommandResult { stdout: changelog }
    expect run_command("build p --out o --guide 1.0 1.0.1") == CommandResult {}
    expect read_file("o/CHANGELOG.md") == changelog
    expect read_file("o/1.0.1/from-1.0.md")
      == "# Upgrading from 1.0 to 1.0.1\n\n## Fixed\n\n- 1 minor fix\n"

    // Either way, the reader has a fix for the bug already.
    expect run_command("guide p {each("1.0.1 1.1", "1.1 1.0.1")}").stdout
      .ends_with("\nNo changes.\n")
  })
}

// ## What's still told

test "a quiet fix's steps are still given" with scenarios {
  fragment = """
    quiet: yes
    fixes: #60
    in: save
    releases: 1.1
    step: Clear the cache of `\{new-name}`.

    The cache has a tidier layout.

    """
  notes = """
    # 1.1

    Follows 1.0.

    ## Steps that you must take

    1. Clear the cache of `save`.

    ## Fixed

    - 1 minor fix

    """
  with_project(with_branch, [add_save, ("cache", fragment)], () => {
    expect run_command("notes p 1.1") == CommandResult { stdout: notes }
  })
}

test "a quiet fix that's lost or left behind is still called out" with scenarios {
  written: [(Str, Str)] = [
    ("leap", "fixes: #31\nquiet: yes\nreleases: 1.0.1\n\nA typo.\n"),
    ("tags", "adds: tags\nreleases:\n"),
  ]
  guide = """
    # Moving from 1.0.1 to 2.0

    These versions are on different branches, which parted after 1.0.

    ## Warning: fixes that you lose

    - **#31**: A typo.
      It came in 1.0.1, and never reached the version that you're moving to.

    """
  with_project(with_branch, written, () => {
    expect run_command("guide p 1.0.1 2.0") == CommandResult { stdout: guide }
    expect run_command("draft p 2.1 --follows 2.0").stderr == leap_warning
  })
}
