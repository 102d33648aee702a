// Which of a chain's renames the reader goes through, and in what order. steps/clashes.tests has
// the round trips that are kept to make room.
import ./samples { handover_steps, steps }

// ## Round trips

test "renames that lead back to the start need no steps" {
  texts = [
    "adds: x; releases: 1",
    "renames: x -> y; releases: 2; step: To y.",
    "renames: y -> x; releases: 3; step: To x.",
    "renames: x -> z; releases: 4; step: To z.",
  ]
  expect steps(texts, "1", "3") == []
  expect steps(texts, "1", "4") == ["To z."]
  expect steps(texts, "2", "4") == ["To x.", "To z."]
}

test "a round trip at the end of a chain of renames needs no steps" {
  texts = [
    "adds: x; releases: 1",
    "renames: x -> y; releases: 2; step: To y.",
    "renames: y -> z; releases: 3; step: To z.",
    "renames: z -> y; releases: 4; step: Back.",
  ]
  expect steps(texts, "1", "4") == ["To y."]
}

test "renames aren't a round trip if the reader has already had the one that links them" {
  texts = [
    "adds: x; releases: 1",
    "renames: x -> y; releases: 1.1",
    "renames: x -> y; releases: 2",
    "renames: y -> z; releases: 1.2, 3; step: To z.",
    "renames: z -> x; releases: 4; step: To x.",
  ]
  expect steps(texts, "1.2", "4") == ["To x."]
}

test "a rename isn't part of a round trip if the way back from it was undone" {
  texts = [
    "adds: x; releases: 1",
    "renames: x -> y; releases: 2; step: To y.",
    "renames: y -> x; releases: 2; step: From y.",
    "renames: x -> z; releases: 3; step: To z.",
    "renames: z -> x; releases: 3; step: From z.",
    "undoes: c; releases: 4",
  ]
  expect steps(texts, "1", "4") == ["To y."]
}

// ## Linking up

test "the renames on both sides of a backported one have their steps" {
  texts = [
    "adds: w; releases: 1",
    "renames: w -> x; releases: 1.1",
    "renames: w -> x; releases: 2; step: To x.",
    "renames: x -> y; releases: 1.2, 3; step: To y.",
    "renames: y -> z; releases: 4; step: To z.",
  ]
  expect steps(texts, "1.2", "4") == ["To x.", "To z."]
}

test "a rename that lands again comes after the one that now leads to it" {
  texts = [
    "adds: x; releases: 1",
    "renames: x -> y; releases: 2; step: x to y.",
    "renames: y -> z; releases: 2 5; step: y to z.",
    "undoes: c; releases: 3",
    "undoes: b; releases: 3",
    "renames: x -> y; releases: 4; step: x to y.",
  ]
  expect steps(texts, "1", "5") == ["x to y.", "y to z."]
}

test "a round trip comes before an older rename whose way back was undone" {
  expect handover_steps([
    "renames: x -> z",
    "renames: z -> x",
    "renames: x -> t",
    "fixes: #1; in: z; step: Edit t.",
    "renames: t -> x",
    "undoes: d",
  ]) == ["x to t.", "Edit t.", "t to x.", "x to z."]
}
