fn added_with(take paragraphs: List<Text>) -> Text {
  bullet(Entry { difference: :added(0, "x"), paragraphs })
}

test "prose runs on, and code stays inside its bullet" {
  expect added_with([]) == "- `x`\n"
  expect added_with(["One\ntwo.", "Three."]) == "- `x`: One\n  two.\n  Three.\n"
  expect added_with(["One\n    two.", "Three."]) == "- `x`: One\n      two.\n  Three.\n"
  expect added_with(["One.\n\nTwo.", "Three."]) == "- `x`: One.\n\n  Two.\n\n  Three.\n"
  expect added_with(["```\nx()\n```", "Three."]) == "- `x`\n\n  ```\n  x()\n  ```\n\n  Three.\n"
}

test "warnings come before good news, and empty sections are left out" {
  differences: List<Difference> = [:fixed("#1"), :renamed(0, "x", "y"), :lost("#2"), :fixed("#3")]
  entries = differences.map(difference => Entry { difference, paragraphs: [] })
  expect sections(Guide { entries }, 2) == """

    ## Warning: fixes that you lose

    - **#2**

    ## Renamed

    - `x` is now `y`

    ## Fixed

    - **#1**
    - **#3**

    """
  expect sections(Guide { entries: [] }, 2) == "\nNo changes.\n"
}

test "the steps come before everything else" {
  guide = Guide {
    steps: ["One\nmore.", "Two."],
    entries: [Entry { difference: :lost("#1"), paragraphs: [] }],
  }

  expect sections(guide, 3)
    .starts_with("\n### Steps that you must take\n\n1. One\n   more.\n2. Two.\n\n### Warning")
}
