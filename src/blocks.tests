test "lines lose just the indentation that they share, character for character" {
  expect outdent([]) == []
  expect outdent(["    a ", "  b", "  \tc"]) == ["  a ", "b", "\tc"]
  expect outdent([" \ta", "  b"]) == ["\ta", " b"]
  expect outdent(["", "  a", " ", "     ", "   b"]) == ["", "a", "", "", " b"]
  expect outdent(["\ta", "    b"]) == ["\ta", "    b"]
  expect outdent([" \u{a0}a", " \u{a0}a"]) == ["\u{a0}a", "\u{a0}a"]
}

test start_of {
  "Words.\n```"   => :prose
  "#12"           => :prose
  "####### Seven" => :prose
  "   - a"        => :indented_prose
  "    ```"       => :indented_code
  " \ta"          => :indented_code
  "   ~~~"        => :indented_fence
  "```sh\n```"    => :fence
  "## Title"      => :heading
  "1. a"          => :marker
  "```a```"       => :marker
  "\t"            => :blank
}
