// A reader does just what an upgrade's steps say, from the top. No step may hit the wrong feature,
// and at the end each name has to mean what it does in the target.
import random { Rng }
import ../documents
import ../history { History }
import ../timelines { Act, Note, Product, Timeline }
import ./readers { Setup, any_move, setup_of, step_for, steps_in, stopped_names }

// The same step with the names from the note's own field, if they're right for this reader.
fn spelled_step(act: Act, feature: Int, start: Setup, target: Setup) -> Text? {
  match act {
    :renames(from, to) if start.get("n{from}") == feature and target.get("n{to}") == feature =>
      "move n{from} n{to}"
    :adds(name) if target.get("n{name}") == feature => "install n{name}"
    :removes(name) if start.get("n{name}") == feature => "delete n{name}"
    else => none
  }
}

// Returns whether all of a feature's renames can spell out their names, even those in between. That
// leaves out a name that a feature has in both versions, which is a limit in README.md, and an undo
// that brings a rename back, whose steps repeat the rename's.
fn can_spell_chain(
  timeline: Timeline,
  feature: Int,
  product: Product,
  start: Setup,
  target: Setup,
) -> Bool {
  product.seen.all(id => {
    (change, is_wanted) = timeline.aim(id)
    :renames(from, to) = timeline.notes[change].act else return true
    is_kept = [from, to].any(
      name => start.get("n{name}") is some(holder) and target.get("n{name}") == holder
    )
    product.touched[change] != feature or not (is_kept or (is_wanted and id != change))
  })
}

fn spelled_move(timeline: Timeline, id: Int) -> Text? {
  (change, is_wanted) = timeline.aim(id)
  :renames(from, to) = timeline.notes[change].act else return none
  if is_wanted { "move n{from} n{to}" } else { "move n{to} n{from}" }
}

// Each step is a line such as "1. move n0 n1 for 7", which ends with the feature that it means.
fn follow(steps: [Text], start: Setup, target: Setup) {
  var setup = copy start
  for step in steps {
    (action, meant) = step.trim_suffix("!").cut_text(" for ")
    feature = meant?.to_int() else panic("it isn't a step")
    words = action.words().list()
    for name in words[2..] { expect (setup.get(name) else feature) == feature }
    match words[1..] {
      // A second wording of the same rename finds nothing left to move.
      ["move", from, to] => if setup.swap_remove(from) is not none { setup[to] = feature }
      ["install", name] => setup[name] = feature
      ["delete", name] => _ = setup.swap_remove(name)
      ["edit", name] => expect setup.has(name) or not target.values().has(feature)
      else => {}
    }
  }

  expect setup == target
}

// Successive renames appear as one.
fn expect_no_repeats(steps: [Text]) {
  moves = steps.filter_map(step => step.cut_text(". move ").1)
  expect moves.all(move => moves.count(other => other == move) == 1)
}

// Follows every upgrade in a drawn history, and returns the steps of each.
fn follow_upgrades(seed: u64) -> List<List<Text>> {
  var rng = random.new(seed), followed = List<List<Text>>()
  timeline = Timeline.with_trades(edit rng)
  for to in 0..timeline.parents.size {
    product = timeline.product(to)
    written = List.filled_by(timeline.notes.size, id => step_for(timeline, id, product))
    var from: Int = to
    while timeline.parents[from] is some(parent) {
      from = parent
      (start, target) = (setup_of(timeline.product(from)), setup_of(product))

      // One feature's steps spell out its names, in all of its renames or in some. Some steps
      // differ so that they don't fold.
      speller = rng.choice(product.features.keys())
      is_chain_spelled = speller is some(chosen)
        and can_spell_chain(timeline, chosen, product, start, target)
        and rng.below(4) > 0
      odds = 1 + rng.below(2)
      history = timeline.history(id => {
        (step, feature) = written[id] else return ""
        is_spelled = is_chain_spelled and rng.below(odds) == 0
        link: Text? = if is_spelled { spelled_move(timeline, id) } else { none }
        spelled = link else spelled_step(timeline.notes[id].act, feature, start, target) else step
        ending = if rng.below(4) == 0 { "!" } else { "" }
        chore = if rng.below(3) == 0 { "\nstep: Restart." } else { "" }
        "step: {if speller == feature { spelled } else { step }} for {feature}{ending}{chore}"
      })

      steps = steps_in(documents.upgrade_guide(history, from, to))
      follow(steps, start, target)
      expect_no_repeats(steps)
      followed.push(steps)
    }
  }

  followed
}

test "an upgrade's steps can be followed in order, whichever features pass names on" (seed: u64) {
  _ = follow_upgrades(seed)
}

test "the upgrades reach features that trade names" {
  upgrades = List.filled_by(100, seed => follow_upgrades(u64(seed))).flat_map(found => found)
  expect upgrades.any(steps => steps.any(step => step.contains("_tmp")))
}

// Feature 0 is renamed over and over, and its renames are undone and land again.
fn tangled_chain(edit rng: Rng) -> Timeline {
  var timeline = Timeline.new(edit rng)
  timeline.notes.push(Note { act: :adds(0), releases: [0] })
  timeline.grow(edit rng, 250, (edit _, next) => match next.notes[next.notes.size - 1].act {
    :undoes(target) => next.notes[target].act is :renames(_, _)
    act => act is :renames(_, _)
  })

  timeline
}

test "a chain leads from the reader's name to the target's, however it's worded" (seed: u64) {
  var rng = random.new(seed)
  timeline = tangled_chain(edit rng)
  for odds in 1..=2 {
    history = timeline.history(id => {
      spelled = spelled_move(timeline, id) else return ""
      "step: {if rng.below(odds) == 0 { spelled } else { any_move }} for 0"
    })

    for to in 0..timeline.parents.size {
      for from in history.project.releases.lineage(to) {
        steps = steps_in(documents.upgrade_guide(history, from, to))
        follow(steps, setup_of(timeline.product(from)), setup_of(timeline.product(to)))
        expect_no_repeats(steps)
      }
    }
  }
}

// Three features share five names, so each keeps passing through those that the others have left.
fn crowded_chains(edit rng: Rng) -> Timeline {
  var timeline = Timeline { parents: [none, 0] }, names: List<Int> = [0, 1, 2]
  for name in names {
    timeline.notes.push(Note { act: :adds(name), releases: [0] })
  }

  for _ in 0..rng.below(40) {
    (feature, name) = (rng.below(3), rng.below(5))
    if names.has(name) { continue }
    timeline.notes.push(Note { act: :renames(names[feature], name), releases: [1] })
    names[feature] = name
  }

  timeline
}

test "chains that cross each other can be followed, however each is worded" (seed: u64) {
  var rng = random.new(seed)
  for _ in 0..10 {
    timeline = crowded_chains(edit rng)
    product = timeline.product(1)
    (start, target) = (setup_of(timeline.product(0)), setup_of(product))
    odds = 1 + rng.below(3)
    history = timeline.history(id => {
      spelled = spelled_move(timeline, id) else return ""
      feature = product.touched[id]
      is_spelled =
        rng.below(odds) == 0 and can_spell_chain(timeline, feature, product, start, target)
      "step: {if is_spelled { spelled } else { any_move }} for {feature}"
    })

    follow(steps_in(documents.upgrade_guide(history, 0, 1)), start, target)
  }
}

// What a feature was called whenever this change was switched, if that was always the same.
fn name_of_its_day(change: Int, feature: Int, product: Product) -> Text? {
  var names = Set<Int>()
  for (switched, count) in product.switches {
    if switched != change { continue }
    names.add((try product.namings[..count].last_where(given => given.1 == feature)).0)
  }

  if names.keys() is [name] { "n{name}" } else { none }
}

// A note's step as it's written by someone who only knows the names of the day.
fn step_of_its_day(
  timeline: Timeline,
  id: Int,
  product: Product,
  start: Setup,
  target: Setup,
) -> Text? {
  if spelled_move(timeline, id) is some(move) { return move }
  (step, feature) = try step_for(timeline, id, product)
  (change, is_wanted) = timeline.aim(id)
  name = try name_of_its_day(change, feature, product)
  verb = step.cut(' ').0
  if verb != "mend" { return "{verb} {name}" }
  if start.get(name) == feature or target.get(name) == feature { return none }

  // A fix needs its feature to be there, but its undo may come while the feature is removed.
  if is_wanted { "edit {name}" } else { "mend {name}" }
}

// Returns the features that came back after another had used their name, with that name.
fn lenders(namings: [(Int, Int)], since: Size) -> List<(Int, Text)> {
  var found = List<(Int, Text)>()
  for at in since..namings.size {
    (name, feature) = namings[at]
    last = namings[..at].find_last_where(given => given.1 == feature) else continue
    if namings[last].0 == name and namings[last + 1..at].any(given => given.0 == name) {
      found.push((feature, "n{name}"))
    }
  }

  found
}

// Writes each note's step for one upgrade, within README.md's limits. Any may spell out its names.
fn spelled_history(
  edit rng: Rng,
  timeline: Timeline,
  earlier: Product,
  product: Product,
) -> History {
  (start, target) = (setup_of(earlier), setup_of(product))
  trespassers = product.namings[earlier.namings.size..].filter(((name, feature)) => {
    start.get("n{name}") is some(holder) and holder != feature and target.get("n{name}") == holder
  })

  odds = 1 + rng.below(3)
  spelled_chains = product.features.keys().filter(_ => rng.below(2) == 0)
  timeline.history(id => {
    (step, feature) = step_for(timeline, id, product) else return ""
    may_spell = not trespassers.any(given => given.1 == feature)
      and (step != any_move or spelled_chains.has(feature))
    spelled = step_of_its_day(timeline, id, product, start, target)
    if may_spell and rng.below(odds) == 0 and spelled is some(words) {
      return "step: {words} for {feature}"
    }

    // A fix's placeholder can come too early in a spelled-out trade, or before its feature is back.
    is_early =
      spelled_chains.has(feature) or not (timeline.aim(id).1 or start.values().has(feature))
    "step: {if step.starts_with("mend") and is_early { "mend" } else { step }} for {feature}"
  })
}

// Follows every upgrade, and returns their guides. A reader who stops using a name moves that
// feature by hand, so the steps only have to be right for the others.
fn follow_spelled_upgrades(edit rng: Rng, timeline: Timeline) -> List<Text> {
  var guides = List<Text>()
  for to in 0..timeline.parents.size {
    product = timeline.product(to)
    var from: Int = to
    while timeline.parents[from] is some(parent) {
      from = parent
      earlier = timeline.product(from)
      var start = setup_of(earlier), target = setup_of(product)
      loans = lenders(product.namings, earlier.namings.size)
      is_within_limits = loans.all(((feature, name)) => {
        start.get(name) == feature and target.values().has(feature)
      })

      if not is_within_limits { continue }

      guide =
        documents.upgrade_guide(spelled_history(edit rng, timeline, earlier, product), from, to)
      steps = steps_in(guide)
      for name in stopped_names(guide) {
        stopped = start.swap_remove(name) else panic("the reader has the name")

        // It's only stopped if a step takes it before any for its own feature has used it.
        expect loans.has((stopped, name))
        expect steps.first_where(step => step.contains(" {name} ") and not step.contains(". mend "))
            is some(first)
          and not first.ends_with(" for {stopped}")
        target.retain((_, feature) => feature != stopped)
      }

      follow(steps, start, target)
      guides.push(guide)
    }
  }

  guides
}

fn follow_restless(seed: u64) -> List<Text> {
  var rng = random.new(seed)
  timeline = Timeline.restless(edit rng)
  follow_spelled_upgrades(edit rng, timeline)
}

test "an upgrade leads to the target's names, whichever steps spell out their own" (seed: u64) {
  _ = follow_restless(seed)
}

test "the upgrades reach fixes that spell out a name in between" {
  expect any seed in 0..10 {
    follow_restless(u64(seed)).any(guide => guide.contains(". edit "))
  }
}

// Three features share five names. One is removed while the others are renamed, and then comes
// back.
fn lent_name(edit rng: Rng) -> Timeline {
  var timeline = Timeline { parents: [none, 0] }
  for name in 0..3 {
    timeline.notes.push(Note { act: :adds(name), releases: [0] })
  }

  timeline.notes.push(Note { act: :removes(0), releases: [1] })
  for _ in 0..20 + rng.below(20) {
    var next = copy timeline
    from = rng.below(5)
    act: Act = if rng.below(8) == 0 {
      :undoes(3)
    } else {
      :renames(from, (from + 1 + rng.below(4)) % 5)
    }

    next.notes.push(Note { act, releases: [1] })
    if next.faults().is_empty() { timeline = next }
  }

  timeline
}

fn follow_loans(seed: u64) -> List<Text> {
  var rng = random.new(seed), guides = List<Text>()
  for _ in 0..10 {
    timeline = lent_name(edit rng)
    guides += follow_spelled_upgrades(edit rng, timeline)
  }

  guides
}

test "no step merges another feature with one that was removed for a while" (seed: u64) {
  _ = follow_loans(seed)
}

test "the upgrades reach a returning feature whose name has to be stopped" {
  expect any seed in 0..100 {
    follow_loans(u64(seed)).any(guide => guide.contains("Stop using"))
  }
}
