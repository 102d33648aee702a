// Code in steps and descriptions, from the fragment to the document. pasting.tests tries the same
// rules on random text.
import server/scenarios { CommandResult, run_command, write_file }
import ./fragments { mistake_in, parse }
import ./main { refusal, up_to_2_0, with_branch, with_project }

// Expects what the guide has below its title, in a project with just this fragment.
fn expect_guide(fragment: Str, sections: Str) {
  with_project(up_to_2_0, [("a", fragment)], () => {
    expect run_command("guide p 1.0 2.0")
      == CommandResult { stdout: "# Upgrading from 1.0 to 2.0\n\n{sections}\n" }
  })
}

// ## Steps

test "a step goes on over indented lines" {
  expect parse("a.md", "adds: x\nstep: One\n  more.\nreleases:\nstep: Two.").steps
    == ["One\nmore.", "Two."]
  expect mistake_in("step: One\nadds: x\n  more.").starts_with("3: expected a blank line")
}

test "a step goes on over blank lines that lead to an indented fence" {
  text = "adds: x\nstep: Run this:\n\n\n  ```sh\n  app migrate\n  ```\n  Wait.\n\nWords."
  fragment = parse("a.md", "releases:\n{text}")
  expect fragment.steps == ["Run this:\n\n\n```sh\napp migrate\n```\nWait."]
  expect fragment.description == "Words."
}

test "a step keeps its nesting" with scenarios {
  fragment = """
    adds: tls
    releases: 1.1
    step: Put this in config.yml:
      ```yaml
      server:
        tls: true
      ```

    """
  expect_guide(fragment, """
    ## Steps that you must take

    1. Put this in config.yml:
       ```yaml
       server:
         tls: true
       ```

    ## Added

    - `tls`
    """)
}

test "a step keeps a tab, and its names are filled in" with scenarios {
  with_project(up_to_2_0, [], () => {
    write_file("p/fragments/add.md", "adds: dump\nreleases: 1.0\n")
    write_file(
      "p/fragments/rename.md",
      """
        renames: dump -> export
        releases: 2.0
        step: In your Makefile:
            ~~~
            backup:
            \tapp \{new-name}
            ~~~

        """,
    )
    notes = """
      # 2.0

      Follows 1.1.

      ## Steps that you must take

      1. In your Makefile:
         ~~~
         backup:
         \tapp export
         ~~~

      ## Renamed

      - `dump` is now `export`

      """
    expect run_command("notes p 2.0") == CommandResult { stdout: notes }
  })
}

test "a blank line in a step's fenced block belongs to the step" with scenarios {
  fragment = """
    adds: db
    step: Run:
      ```sh
      app stop

      app migrate
      ```
    step: Start it again.
    releases: 1.1

    Keeps entries in a database.

    """
  sections = """
    ## Steps that you must take

    1. Run:
       ```sh
       app stop

       app migrate
       ```
    2. Start it again.

    ## Added

    - `db`: Keeps entries in a database.
    """
  expect_guide(fragment, sections)
}

test "a shorter fence doesn't close a step's block" with scenarios {
  fragment = """
    fixes: #7
    releases: 1.1
    step: Start each page with:
      ````md
      ```toc

      ```
      ````

    Pages have contents again.

    """
  sections = """
    ## Steps that you must take

    1. Start each page with:
       ````md
       ```toc

       ```
       ````

    ## Fixed

    - **#7**: Pages have contents again.
    """
  expect_guide(fragment, sections)
}

test "check finds a step's fence that's left open" with scenarios {
  with_project(up_to_2_0, [], () => {
    write_file(
      "p/fragments/db.md",
      "adds: db\nreleases: 1.1\nstep: Run:\n  ```sh\n  app stop\n\nKeeps entries in a database.\n",
    )
    expect run_command("check p")
      == refusal(1, "fragments/db.md:4: this fence isn't closed within its step's indented lines")
  })
}

// ## Where a step ends and the description starts

test "outside a fence, a blank line ends the fields" {
  step = each("~~~\n\n  ~~~", "```a```", "``")
  fragment = parse("a.md", "adds: x\nreleases:\nstep: {step}\n\n  Words.\n~~~\n~~~")
  expect fragment.steps == [step.replace("  ", "")] and fragment.description == "Words.\n~~~\n~~~"
  expect parse("a.md", "releases:\nfixes: ~~~\n\nWords.").description == "Words."
}

test "a fence starts the description if it's unindented, or a step isn't the last field" {
  (fields, block) =
    each(("releases:\nstep: Do.", "```\n```"), ("step: Do.\nreleases:", " ```\n ```"))
  fragment = parse("a.md", "adds: x\n{fields}\n\n{block}")
  expect fragment.steps == ["Do."] and fragment.description == block
}

test "indented code after a step and a blank line is the description" with scenarios {
  fragment = """
    adds: find
    releases: 2.0
    step: Run `reindex` once,
          before the first search.

        app find cats

    """
  sections = """
    ## Steps that you must take

    1. Run `reindex` once,
       before the first search.

    ## Added

    - `find`

          app find cats
    """
  expect_guide(fragment, sections)
}

test "a step and a description each keep their fenced code" with scenarios {
  fragment = """
    adds: range
    releases: 1.1
    step: Run this:

      ```sh
      app migrate
      ```

    Counts in strides:
    ```yaml
    step: 5
    ```

    """
  sections = """
    ## Steps that you must take

    1. Run this:

       ```sh
       app migrate
       ```

    ## Added

    - `range`: Counts in strides:
      ```yaml
      step: 5
      ```
    """
  expect_guide(fragment, sections)
}

// ## Descriptions

test "a description's first line keeps its indentation only if that makes it code" {
  fields = "adds: x\nreleases:\n\n"
  expect parse("a.md", "{fields}   a\n   b\n").description == "a\n   b"
  expect parse("a.md", "{fields}    a\n    b\n").description == "    a\n    b"
  expect parse("a.md", "{fields}\ta\n\t\tb\n").description == "\ta\n\t\tb"
  expect parse("a.md", "{fields}    \n").description == ""
}

test "an indented fence that starts a description stays level with its code" {
  block = "  ```py\n  if a:\n    b()\n  ```"
  expect parse("a.md", "adds: x\nreleases:\n\n{block}\n").description == block
}

test "a description that starts with indented code stands apart" with scenarios {
  fragment = "adds: find\nreleases: 2.0\n\n    app find cats\n      --limit 3\n\nFinds entries.\n"
  sections = """
    ## Added

    - `find`

          app find cats
            --limit 3

      Finds entries.
    """
  expect_guide(fragment, sections)
}

test "a heading stands apart from its label, and a fence doesn't close after four spaces"
    with scenarios {
  written: [(Str, Str)] = [
    ("a", "adds: pins\nreleases: 1.1\n\n#### Pinning\nKeeps an entry on top.\n"),
    ("b", "adds: pages\nreleases: 1.1\n\nA page may hold code:\n```\nSample:\n    ```\n```\n"),
    ("c", "adds: tags\nreleases: 1.1\n\n#12 asked for these.\n"),
  ]
  stdout = """
    # 1.1

    Follows 1.0.

    ## Added

    - `pins`

      #### Pinning
      Keeps an entry on top.
    - `pages`: A page may hold code:
      ```
      Sample:
          ```
      ```
    - `tags`: #12 asked for these.

    """
  with_project(with_branch, written, () => {
    expect run_command("notes p 1.1") == CommandResult { stdout }
  })
}

test "check finds a description's fence that's left open" with scenarios {
  fragment = "fixes: #12\nreleases: 1.0.1\n\nUse:\n```\napp rows\n"
  with_project(with_branch, [("rows", fragment)], () => {
    expect run_command("check p") == refusal(1, "fragments/rows.md:5: this fence isn't closed")
  })
}
