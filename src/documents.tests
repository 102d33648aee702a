// A model develops a product at random, and writes a fragment for each thing that it does. It knows
// what each release really has, so it can say what each document should list.
import random
import ./project { SourceFile }

// A feature's slot holds its name, and a bug's slot holds the number of the fragment that fixes it.
type Slot = feature(Int) | bug(Int)

type Edit {
  slot: Slot,
  before: Int?,
  after: Int?,
  header: Text,
  undoes: Int? = none,
  scope: (Int, Int)? = none,  // A fix's feature, and the name that the fragment calls it.
  is_quiet: Bool = false,
}

type Product {
  number: Int = 0,
  slots: Map<Slot, Int> = Map(),
  log: List<Int> = [],  // The edits that made it, in order.
  own: List<Int> = [],  // Those that were made in this release.
  parent: Int? = none,
}

// Work always goes into the last product.
type World { products: List<Product> = [Product {}], edits: List<Edit> = [] }

fn Product.holder(self, name: Int) -> Int? {
  for slot, value in @slots {
    if slot is :feature(feature) and value == name { return feature }
  }

  none
}

fn World.branch(edit self, parent: Int) {
  @products.push(Product { ..@products[parent], number: @products.size, own: [], parent })
}

fn World.fits(self, change: Edit) -> Bool {
  product = @products[@products.size - 1]
  if change.slot is :feature(_)
      and change.after is some(name)
      and product.holder(name) is not none {
    return false
  }

  if change.undoes is some(target) {
    if not product.log.has(target) or product.log.any(id => @edits[id].undoes == target) {
      return false
    }
  }

  if change.scope is some((feature, name)) {
    if not product.slots.has(:feature(feature)) or (product.holder(name) else feature) != feature {
      return false
    }
  }

  product.slots.get(change.slot) == change.before
}

fn World.carry(edit self, id: Int) {
  change = @edits[id]
  latest = @products.size - 1
  edit product = @products[latest]
  if change.after is some(value) {
    product.slots[change.slot] = value
  } else {
    _ = product.slots.swap_remove(change.slot)
  }

  product.log.push(id)
  product.own.push(id)

  // "in:" goes by the names that a release ends with, so the release ends here.
  if change.scope is not none { @branch(latest) }
}

fn World.propose(self, edit rng: random.Rng) -> Edit? {
  product = @products[@products.size - 1]
  id = @edits.size
  (name, other) = (rng.below(4), rng.below(4))
  match rng.below(8) {
    0 => Edit { slot: :feature(id), before: none, after: name, header: "adds: n{name}" }
    1 | 2 => Edit {
      slot: :feature(try product.holder(name)),
      before: name,
      after: other,
      header: "renames: n{name} -> n{other}",
    }
    3 => Edit {
      slot: :feature(try product.holder(name)),
      before: name,
      after: none,
      header: "removes: n{name}",
    }
    4 => Edit { slot: :bug(other), before: none, after: id, header: "fixes: #{other}" }
    5 => Edit {
      slot: :bug(other),
      before: none,
      after: id,
      header: "fixes: #{other}\nin: n{name}",
      scope: (try product.holder(name), name),
    }
    else => {
      target = try rng.choice(product.log)
      undone = @edits[target]
      Edit {
        slot: undone.slot,
        before: undone.after,
        after: undone.before,
        header: "undoes: {target}",
        undoes: target,
      }
    }
  }
}

fn develop(seed: u64) -> World {
  var world = World {}, rng = random.new(seed)
  for _ in 0..60 {
    match rng.below(12) {
      0 => world.branch(world.products.size - 1)
      1 => {
        world.branch(rng.below(world.products.size))
        for id in 0..world.edits.size {
          is_new = not world.products[world.products.size - 1].log.has(id)
          if is_new and rng.below(2) == 0 and world.fits(world.edits[id]) { world.carry(id) }
        }
      }
      else => if world.propose(edit rng) is some(change) and world.fits(change) {
        world.edits.push(change)
        world.carry(world.edits.size - 1)
      }
    }
  }

  world
}

const placeholders = `{old-name}/{new-name}`
const no_names = "-/-"  // A fix with no "in:" can't have placeholders, and nor can its undos.

// Marks about half of the fixes as quiet.
fn World.quieted(self, seed: u64) -> World {
  var world = copy self, rng = random.new(seed)
  for edit change in world.edits {
    if change.header.starts_with("fixes:") {
      change.is_quiet = rng.below(2) == 0
      change.header += if change.is_quiet { "\nquiet: yes" } else { "\nquiet: no" }
    }
  }

  world
}

fn World.history(self) -> History {
  var tree = "", headers = @edits.map(change => "{change.header}\nreleases:")
  for release, product in @products {
    tree += if product.parent is some(parent) { "v{release} follows v{parent}\n" } else { "v0\n" }
    for id in product.own { headers[id] += " v{release}" }
  }

  files = List.filled_by(headers.size, id => {
    names = if @feature_of(id) is none { no_names } else { placeholders }
    SourceFile {
      name: "{id}.md",
      text: "{headers[id]}\nstep: step {id} {names}\n\nabout {id} {names}",
    }
  })

  History.new(project.parse(tree, files))
}

fn World.feature_of(self, id: Int) -> Slot? {
  change = @edits[id]
  if change.undoes is some(undone) { return @feature_of(undone) }
  if change.slot is :feature(_) { return change.slot }
  :feature((try change.scope).0)
}

// What an edit's placeholders should become.
fn World.names(self, id: Int, start: Product, target: Product) -> Text {
  slot = @feature_of(id) else return no_names
  match (start.slots.get(slot), target.slots.get(slot)) {
    (some(was), some(now)) => "n{was}/n{now}"
    (some(only), none) | (none, some(only)) => "n{only}/n{only}"
    (none, none) => "a former feature/a former feature"
  }
}

fn World.about(self, id: Int, start: Product, target: Product) -> Text {
  "about {id} {@names(id, start, target)}"
}

fn World.release_of(self, id: Int, product: Product) -> Text {
  if product.own.has(id) { return "v{product.number}" }
  @release_of(id, @products[product.parent else panic("it's from the product's log")])
}

// What the user is told of an edit that's news.
fn World.story(self, id: Int, start: Product, target: Product) -> List<Text> {
  latest = @latest(id, target)
  if not @is_in_effect(id, target) {
    verb = if @edits[id].after is none { "Restored" } else { "Reverted" }
    return ["{verb} in {@release_of(latest, target)}.", @about(latest, start, target)]
  }

  told: List<Int> = if latest != id and start.log.has(id) { [id, latest] } else { [id] }
  told.map(each => @about(each, start, target))
}

fn World.left_behind(self, id: Int, start: Product) -> Text {
  release = @release_of(@latest(id, start), start)
  "It came in {release}, and never reached the version that you're moving to."
}

// `news` is the edits that account for the change in this slot.
fn World.expected_bullet(self, slot: Slot, news: [Int], start: Product, target: Product) -> Text? {
  var words = news.flat_map(id => @story(id, start, target))
  label = match (slot, start.slots.get(slot), target.slots.get(slot)) {
    (:feature(id), none, some(name)) => {
      if not news.has(id) { words.insert(0, @about(id, start, target)) }
      "Added - `n{name}`"
    }
    (:feature(id), some(name), none) => {
      if news.is_empty() { words.push(@left_behind(id, start)) }
      "Removed - `n{name}`"
    }
    (:feature(_), some(was), some(now)) if was != now => {
      if news.size > 1 { words.clear() }
      "Renamed - `n{was}` is now `n{now}`"
    }
    (:bug(bug), some(fix), none) => {
      words.insert(0, @about(fix, start, target))
      if news.is_empty() { words.push(@left_behind(fix, start)) }
      "Warning: fixes that you lose - **#{bug}**"
    }
    (:bug(bug), none, some(fix))
      if @edits[fix].concerns(start, target) and not @edits[fix].is_quiet => "Fixed - **#{bug}**"
    else => return none
  }

  if words.is_empty() { label } else { "{label}: {words.join(" ")}" }
}

// A rename that has none of the `steps` is part of a round trip, and accounts for nothing.
fn World.expected_bullets(self, steps: [Int], start: Product, target: Product) -> List<Text> {
  news = @news(start, target)
    .sorted_by(id => target.log.find(@latest(id, target)) else panic("it's from the target's log"))
  Set.of(@edits.map(change => change.slot))
    .filter_map(slot => {
      own = news.filter(id => @edits[id].slot == slot)
      reasons = own.filter(id => slot is :bug(_) or steps.has(@latest(id, target)))
      @expected_bullet(slot, reasons, start, target)
    })
    .sorted()
}

fn World.expected_tally(self, start: Product, target: Product) -> List<Text> {
  count = target.slots.count(
    (slot, fix) => slot is :bug(_)
      and not start.slots.has(slot)
      and @edits[fix].is_quiet
      and @edits[fix].concerns(start, target)
  )
  match count {
    0 => []
    1 => ["Fixed - 1 minor fix"]
    else => ["Fixed - {count} minor fixes"]
  }
}

// Returns each bullet on one line, after the title of its section.
fn bullets_in(document: Str) -> List<Text> {
  var bullets = List<Text>(), section = ""
  for line in document.replace("\n  ", " ").lines() {
    if line.strip_prefix("## ") is some(title) { section = title }
    if line.starts_with("- ") { bullets.push("{section} {line}") }
  }

  bullets.sorted()
}

// Returns the steps, if they're the document's first section.
fn steps_in(document: Str) -> List<Text> {
  first = document.split_text("\n## ").get(1) else return []
  lines = (first.strip_prefix("Steps that you must take\n\n") else "").lines()
  List.filled_by(lines.size, index => copy lines[index].trim_prefix("{index + 1}. "))
}

// An edit, its undo, the undo of that and so on, as far as the product has them.
fn World.chain(self, id: Int, product: Product) -> List<Int> {
  var chain = List<Int>()
  for other in product.log {
    if other == id or (not chain.is_empty() and @edits[other].undoes == chain.last()) {
      chain.push(other)
    }
  }

  chain
}

fn World.latest(self, id: Int, product: Product) -> Int {
  @chain(id, product).last() else panic("it's from the product's log")
}

fn World.is_in_effect(self, id: Int, product: Product) -> Bool { @chain(id, product).size % 2 == 1 }

// The edits that the target made and the user lacks, and those that it undid and the user has.
fn World.news(self, start: Product, target: Product) -> List<Int> {
  target.log.filter(id => {
    Edit { slot, undoes, .. } = @edits[id]
    loses_backport = slot is :bug(_)
      and start.slots.get(slot) is some(own_fix)
      and not target.log.has(own_fix)
      and not target.slots.has(slot)
    user_has = if start.log.has(id) { @is_in_effect(id, start) } else { loses_backport }
    undoes is none and user_has != @is_in_effect(id, target)
  })
}

fn Edit.is_rename(self) -> Bool { @before is not none and @after is not none }

fn Edit.concerns(self, start: Product, target: Product) -> Bool {
  if @scope is some((feature, _)) { return target.slots.has(:feature(feature)) }
  if @slot is :bug(_) { return true }
  match (start.slots.get(@slot), target.slots.get(@slot)) {
    (some(was), some(now)) => @is_rename() and was != now
    (none, none) => false
    else => not @is_rename()
  }
}

// The edits whose steps the user needs, in order, with any renames that only make a round trip.
fn World.expected_steps(self, start: Product, target: Product) -> List<Int> {
  var due = List<(Int, Int)>()  // Each step, after the edit whose place in the log it takes.
  for id in @news(start, target).filter(id => @edits[id].concerns(start, target)) {
    latest = @latest(id, target)

    // If the user has seen an edit undone, its step is due at its return.
    if @is_in_effect(id, target) {
      due.push((if start.log.has(id) { latest } else { id }, id))
    }

    if latest != id { due.push((latest, latest)) }
  }

  var left = target.log.flat_map(place => due.filter(step => step.0 == place)), order = List<Int>()
  first_setups = Map.of(left.filter(step => @sets_up(step.1)).reversed(), step => {
    (@edits[step.1].slot, step.1)
  })

  while left.find_where(step => not left.any(other => @awaits(step, other, first_setups, target)))
      is some(at) {
    order.push(left.remove(at).1)
  }

  order
}

fn World.sets_up(self, id: Int) -> Bool {
  @edits[id].slot is :feature(_) and @edits[id].before is none
}

fn World.mends(self, id: Int) -> Bool { @edits[id].slot is :bug(_) and @edits[id].before is none }

// Returns whether one edit makes a fix, and the other undoes a fix for the same bug.
fn World.replaces(self, id: Int, other: Int) -> Bool {
  @mends(id) and @edits[other].slot == @edits[id].slot and not @mends(other)
}

// A fix waits for the undo of the one that it replaces, for the step that first sets its feature
// up, and for any other that does so in its own release.
fn World.awaits(
  self,
  step: (Int, Int),
  other: (Int, Int),
  first_setups: Map<Slot, Int>,
  target: Product,
) -> Bool {
  slot = @edits[other.1].slot
  is_same_release = @release_of(step.0, target) == @release_of(other.0, target)
  @replaces(step.1, other.1)
    or (@mends(step.1)
      and @sets_up(other.1)
      and @feature_of(step.1) == slot
      and (first_setups[slot] == other.1 or is_same_release))
}

// Returns whether the new renames of a feature can lead from one name to another.
fn World.leads(self, slot: Slot, from: Int?, to: Int?, start: Product, target: Product) -> Bool {
  renames = @news(start, target).filter(id => @edits[id].slot == slot and @edits[id].is_rename())
  var names: List<Int?> = [from]
  for _ in renames {
    for id in renames {
      latest = @edits[@latest(id, target)]
      if names.has(latest.before) { names.push(latest.after) }
    }
  }

  names.has(to)
}

// Returns whether one edit's feature ends up with the name that the user knows the other's by.
fn World.takes_name(self, id: Int, other: Int, start: Product, target: Product) -> Bool {
  (some(taker), some(giver)) = (@feature_of(id), @feature_of(other)) else return false
  taker != giver and target.slots.has(taker) and target.slots.get(taker) == start.slots.get(giver)
}

// Leaves out the steps of features that trade names, since each would wait for another.
fn World.after_waits(self, steps: [Int], start: Product, target: Product) -> List<Int> {
  var left = copy steps, order = List<Int>()
  while left.find_where(id => not @is_held_up(id, left, start, target)) is some(at) {
    order.push(left.remove(at))
  }

  order
}

fn World.is_held_up(self, id: Int, left: [Int], start: Product, target: Product) -> Bool {
  earlier = left[..left.find(id) else panic("it's one of them")]
  left.any(other => @takes_name(id, other, start, target) or @replaces(id, other))
    or (@feature_of(id) is some(feature) and earlier.any(other => @feature_of(other) == feature))
}

fn step_id(step: Str) -> Int { step.words().get(1)?.to_int() else panic("it isn't a step") }

fn World.check_steps(self, printed: [Text], start: Product, target: Product) {
  (steps, expected) = (printed.map(step => step_id(step)), @expected_steps(start, target))
  expect steps.all(id => expected.has(id))

  // A trade's steps have to be there too, but following.tests judges their order and names.
  order = @after_waits(expected.filter(id => steps.has(id)), start, target)
  expect printed.filter(step => order.has(step_id(step)))
    == order.map(id => "step {id} {@names(id, start, target)}")

  // The only step that may be missing is that of a rename from which others lead back.
  for id in expected.filter(id => not steps.has(id)) {
    missing = @edits[id]
    expect missing.is_rename()
      and @leads(missing.slot, missing.after, missing.before, start, target)
  }
}

// The made-up steps, for names that the user's branch gave out and that a rename now takes.
fn World.expected_stops(self, steps: [Int], start: Product, target: Product) -> List<Text> {
  var stops = List<Text>()
  for name in 0..4 {
    (some(mine), some(theirs)) = (start.holder(name), target.holder(name)) else continue
    naming = start.log.last_where(id => @edits[id].slot == :feature(mine)) else panic("it's named")
    is_taken = steps.any(id => @edits[id].slot == :feature(theirs) and @edits[id].is_rename())
    is_freed = steps.any(id => @edits[id].slot == :feature(mine))
    if is_taken and not is_freed and not target.log.has(naming) {
      stops.push("Stop using `n{name}` as you do now: that name passes to another feature.")
    }
  }

  stops
}

fn World.check(self, document: Str, start: Product, target: Product) {
  printed = steps_in(document).filter(step => step.starts_with("step "))
  @check_steps(printed, start, target)
  steps = printed.map(step => step_id(step))
  expect steps_in(document) == @expected_stops(steps, start, target) + printed
  expect bullets_in(document)
    == (@expected_bullets(steps, start, target) + @expected_tally(start, target)).sorted()
}

test "every document lists just what really changed" (seed: u64) {
  world = if each(false, true) { develop(seed).quieted(seed) } else { develop(seed) }
  history = world.history()
  notes = all_notes(history)
  chapters = notes.by_release.reversed().map(text => "\n{text}".replace("\n#", "\n##"))
  expect notes.changelog == "# Release notes\n{chapters.join("")}"
  for to, target in world.products {
    expect notes.by_release[to] == release_notes(history, to)
    world.check(
      notes.by_release[to],
      target.parent.map(id => copy world.products[id]) else Product {},
      target,
    )
    for from, start in world.products {
      world.check(upgrade_guide(history, from, to), start, target)
    }
  }
}

// Takes the bullets of these bugs out of the Fixed section, and counts them at its end.
fn quiet_by_hand(document: Str, bugs: [Int]) -> Text {
  (before, some(fixed)) = document.cut_text("\n## Fixed\n") else return document
  bullets = fixed.trim_end().split_text("\n- ").list()[1..]
  var kept = bullets
    .filter(text => not bugs.any(bug => text.starts_with("**#{bug}**")))
    .map(text => copy text)
  count = bullets.size - kept.size
  if count > 0 { kept.push(count.with_noun("minor fix", "minor fixes")) }
  "{before}\n## Fixed\n\n- {kept.join("\n- ")}\n"
}

test "quiet changes nothing but those fixes' bullets, so no step or warning is lost" (seed: u64) {
  world = develop(seed).quieted(seed)
  (plain, quiet) = (develop(seed).history(), world.history())
  for to, target in world.products {
    bugs = target.slots.filter_map(
      (slot, fix) => if slot is :bug(bug) and world.edits[fix].is_quiet { bug } else { none }
    )
    for from in 0..world.products.size {
      expect upgrade_guide(quiet, from, to) == quiet_by_hand(upgrade_guide(plain, from, to), bugs)
    }
  }
}

test "the model reaches quiet fixes that are brought back, in a feature, or counted together" {
  worlds = List.filled_by(20, seed => develop(u64(seed)).quieted(u64(seed)))
  expect worlds.any(
    world => world.edits.any(
      change => change.undoes is not none
        and change.slot is :bug(_)
        and change.after is some(fix)
        and world.edits[fix].is_quiet
    )
  )
  expect worlds.any(
    world => world.edits.any(change => change.is_quiet and change.scope is not none)
  )
  expect worlds.any(world => all_notes(world.history()).changelog.contains(" minor fixes\n"))
}

test "the model reaches backports, and undos of undos" {
  worlds = List.filled_by(20, seed => develop(u64(seed)))
  expect worlds.any(world => world.products.sum(product => product.own.size) > world.edits.size)
  expect worlds.any(world => world.edits.any(change => change.scope is not none))
  expect worlds.any(
    world => world.edits.any(
      change => change.undoes is some(id) and world.edits[id].undoes is not none
    )
  )
}
