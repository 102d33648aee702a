// Fragments are refused just if they contradict each other. A sound timeline grows by one drawn
// change at a time, so each contradiction is tried with no other to hide it.
import random
import server/scenarios { run_command }
import ./documents
import ./history { History }
import ./main { refusal, with_branch, with_project }
import ./problems { Invalid }
import ./timelines { Timeline }

fn check_contents(timeline: Timeline, history: History) {
  for release in 0..timeline.parents.size {
    product = timeline.product(release)
    version = history.state_at(release).version
    names = product.features.filter_map((id, feature) => if feature.is_there {
      some("{id} n{feature.name}")
    } else {
      none
    })

    fixes = timeline.fixes(product).map((bug, id) => "{id} #{bug}")
    expect version.names.map((id, name) => "{id} {name}").sorted() == names.sorted()
    expect version.fixes.map((bug, id) => "{id} {bug}").sorted() == fixes.sorted()
  }

  for id in 0..timeline.notes.size { expect history.scopes.get(id) == timeline.scope(id) }
}

// Returns the messages that the timeline was refused with.
fn check_verdict(timeline: Timeline) -> List<Text> {
  history = timeline.history(_ => "") catch Invalid(invalid) {
    fair = timeline.faults().map(notes => notes.map(id => "fragments/{id}.md").sorted())
    expect fair.has(Set.of(invalid.problems.map(problem => copy problem.file)).keys().sorted())
    return invalid.problems.map(problem => copy problem.message)
  }

  expect timeline.faults() == []
  check_contents(timeline, history)
  []
}

fn grow(seed: u64) -> List<Text> {
  var rng = random.new(seed), messages = List<Text>()
  var timeline = Timeline.new(edit rng)
  for _ in 0..150 {
    next = timeline.extended(edit rng)
    refusal = check_verdict(next)
    if refusal.is_empty() { timeline = next }
    messages += refusal
  }

  messages
}

test "any fragments give each release what they say, or the right ones are refused" (seed: u64) {
  _ = grow(seed)
}

test "the timelines reach every kind of contradiction" {
  messages = List.filled_by(20, seed => grow(u64(seed))).flat_map(some_messages => some_messages)
  reasons = [
    "no feature is called",
    "there's already a feature called",
    "another fragment already fixes",
    "the feature is already gone",
    "has since been renamed or removed",
    "isn't there to undo",
    "can't be made a second time",
    "is already undone",
    "is already back",
    "has since passed to another feature",
    "names no feature",
    "names different features",
    "never had the feature",
  ]
  expect reasons.filter(reason => not messages.any(message => message.contains(reason))) == []
}

test "check finds a placeholder in a fix that's in no feature" with scenarios {
  fragment = "fixes: #12\nreleases: 1.1\nstep: Run `\{new-name}` again.\n"
  with_project(with_branch, [("rows", fragment)], () => {
    expect run_command("check p")
      == refusal(1, "fragments/rows.md: it has a placeholder, so rows needs an \"in:\" line")
  })
}

// Undos that are unreleased can go round in a circle.
fn leads_to_bare_fix(timeline: Timeline, id: Int) -> Bool {
  var at = id
  for _ in timeline.notes {
    if timeline.notes[at].act is :undoes(target) { at = target }
  }

  timeline.notes[at].act is :fixes(_, none)
}

test "a placeholder is filled in, or refused just if it leads to no feature" (seed: u64) {
  var rng = random.new(seed)
  timeline = Timeline.sound(edit rng, 150)
  wordings: List<Text> = [`step: {old-name}`, `step: {new-name}`, "\n\{old-name}", "\n\{new-name}"]
  for chosen in 0..timeline.notes.size {
    wording = wordings[rng.below(wordings.size)]
    history = timeline.history(id => if id == chosen {
      wording
    } else {
      ""
    }) catch Invalid(invalid) {
      expect leads_to_bare_fix(timeline, chosen)
      expect invalid.problems.map(problem => copy problem.file) == ["fragments/{chosen}.md"]
      continue
    }

    expect not leads_to_bare_fix(timeline, chosen)
    expect not documents.all_notes(history).changelog.contains("-name}")
  }
}
