// A model develops a product at random, and writes a fragment for each thing that it does. It knows
// what each release really has, so it can say what each document should list.
import random
import ./project { SourceFile }

// A feature's slot holds its name, and a bug's slot holds the number of the fragment that fixes it.
type Slot = feature(Int) | bug(Int)

type Edit {
  slot: Slot,
  before: Int?,
  after: Int?,
  header: Text,
  undoes: Int? = none,
  scope: (Int, Int)? = none,  // A fix's feature, and the name that the fragment calls it.
}

type Product {
  slots: Map<Slot, Int> = Map(),
  log: List<Int> = [],  // The edits that made it, in order.
  own: List<Int> = [],  // Those that were made in this release.
  parent: Int? = none,
}

// Work always goes into the last product.
type World { products: List<Product> = [Product {}], edits: List<Edit> = [] }

fn Product.holder(self, name: Int) -> Int? {
  for slot, value in @slots {
    if slot is :feature(feature) and value == name { return feature }
  }

  none
}

fn World.branch(edit self, parent: Int) {
  @products.push(Product { ..@products[parent], own: [], parent })
}

fn World.fits(self, change: Edit) -> Bool {
  product = @products[@products.size - 1]
  if change.slot is :feature(_)
      and change.after is some(name)
      and product.holder(name) is not none {
    return false
  }

  if change.undoes is some(target) {
    if not product.log.has(target) or product.log.any(id => @edits[id].undoes == target) {
      return false
    }
  }

  if change.scope is some((feature, name)) {
    if not product.slots.has(:feature(feature)) or (product.holder(name) else feature) != feature {
      return false
    }
  }

  product.slots.get(change.slot) == change.before
}

fn World.carry(edit self, id: Int) {
  change = @edits[id]
  latest = @products.size - 1
  edit product = @products[latest]
  if change.after is some(value) {
    product.slots[change.slot] = value
  } else {
    _ = product.slots.swap_remove(change.slot)
  }

  product.log.push(id)
  product.own.push(id)

  // "in:" goes by the names that a release ends with, so the release ends here.
  if change.scope is not none { @branch(latest) }
}

fn World.propose(self, edit rng: random.Rng) -> Edit? {
  product = @products[@products.size - 1]
  id = @edits.size
  (name, other) = (rng.below(4), rng.below(4))
  match rng.below(8) {
    0 => Edit { slot: :feature(id), before: none, after: name, header: "adds: n{name}" }
    1 | 2 => Edit {
      slot: :feature(try product.holder(name)),
      before: name,
      after: other,
      header: "renames: n{name} -> n{other}",
    }
    3 => Edit {
      slot: :feature(try product.holder(name)),
      before: name,
      after: none,
      header: "removes: n{name}",
    }
    4 => Edit { slot: :bug(other), before: none, after: id, header: "fixes: #{other}" }
    5 => Edit {
      slot: :bug(other),
      before: none,
      after: id,
      header: "fixes: #{other}\nin: n{name}",
      scope: (try product.holder(name), name),
    }
    else => {
      target = try rng.choice(product.log)
      undone = @edits[target]
      Edit {
        slot: undone.slot,
        before: undone.after,
        after: undone.before,
        header: "undoes: {target}",
        undoes: target,
      }
    }
  }
}

fn develop(seed: u64) -> World {
  var world = World {}, rng = random.new(seed)
  for _ in 0..60 {
    match rng.below(12) {
      0 => world.branch(world.products.size - 1)
      1 => {
        world.branch(rng.below(world.products.size))
        for id in 0..world.edits.size {
          is_new = not world.products[world.products.size - 1].log.has(id)
          if is_new and rng.below(2) == 0 and world.fits(world.edits[id]) { world.carry(id) }
        }
      }
      else => if world.propose(edit rng) is some(change) and world.fits(change) {
        world.edits.push(change)
        world.carry(world.edits.size - 1)
      }
    }
  }

  world
}

fn World.history(self) -> History {
  var tree = "", headers = @edits.map(change => "{change.header}\nreleases:")
  for release, product in @products {
    tree += if product.parent is some(parent) { "v{release} follows v{parent}\n" } else { "v0\n" }
    for id in product.own { headers[id] += " v{release}" }
  }

  files = List.filled_by(headers.size, id => SourceFile {
    name: "{id}.md",
    text: "{headers[id]}\nstep: step {id}",
  })

  History.new(project.parse(tree, files))
}

fn World.expected_bullets(self, start: Product, target: Product) -> List<Text> {
  var bullets = List<Text>()
  for slot in Set.of(@edits.map(change => change.slot)) {
    match (slot, start.slots.get(slot), target.slots.get(slot)) {
      (:feature(_), none, some(name)) => bullets.push("Added - `n{name}`")
      (:feature(_), some(name), none) => bullets.push("Removed - `n{name}`")
      (:feature(_), some(was), some(now)) if was != now =>
        bullets.push("Renamed - `n{was}` is now `n{now}`")
      (:bug(bug), some(_), none) => bullets.push("Warning: fixes that you lose - **#{bug}**")
      (:bug(bug), none, some(fix)) => {
        is_gone =
          @edits[fix].scope is some((feature, _)) and not target.slots.has(:feature(feature))
        if not is_gone { bullets.push("Fixed - **#{bug}**") }
      }
      else => {}
    }
  }

  bullets.sorted()
}

// Returns each bullet's label, after the title of its section.
fn bullets_in(document: Str) -> List<Text> {
  var bullets = List<Text>(), section = ""
  for line in document.lines() {
    if line.strip_prefix("## ") is some(title) { section = title }
    if line.starts_with("- ") { bullets.push("{section} {line.cut(':').0}") }
  }

  bullets.sorted()
}

// Where an edit's step falls in the target's log. If the user has seen it undone, that's its
// return.
fn World.due(self, id: Int, start: Product, target: Product) -> Int {
  var latest = id
  while start.log.has(id)
      and target.log.first_where(other => @edits[other].undoes == latest) is some(undo) {
    latest = undo
  }

  target.log.find(latest) else panic("it's from the target's log")
}

fn World.check(self, document: Str, start: Product, target: Product) {
  expect bullets_in(document) == @expected_bullets(start, target)

  // The steps are the target's, in its order, and none is about a feature that stays as it was.
  steps = document.lines().filter_map(line => (try line.cut_text(". step ").1).to_int())
  expect steps == target.log.filter(id => steps.has(id)).sorted_by(id => @due(id, start, target))
  for id in steps {
    slot = @edits[id].slot
    expect slot is :bug(_) or start.slots.get(slot) != target.slots.get(slot)
  }

  // A feature or an unscoped fix that's new to the user has its step.
  for id, change in @edits {
    is_new = not start.log.has(id) and change.scope is none
    if is_new and target.slots.has(:feature(id)) { expect steps.has(id) }
    if is_new and change.slot is :bug(_) and target.slots.get(change.slot) == id {
      expect steps.has(id)
    }
  }
}

test "every document lists just what really changed" (seed: u64) {
  world = develop(seed)
  history = world.history()
  notes = all_notes(history)
  for to, target in world.products {
    expect notes.by_release[to] == release_notes(history, to)
    world.check(
      notes.by_release[to],
      target.parent.map(id => copy world.products[id]) else Product {},
      target,
    )
    for from, start in world.products {
      world.check(upgrade_guide(history, from, to), start, target)
    }
  }
}

test "the model reaches backports, and undos of undos" {
  worlds = List.filled_by(20, seed => develop(u64(seed)))
  expect worlds.any(world => world.products.sum(product => product.own.size) > world.edits.size)
  expect worlds.any(world => world.edits.any(change => change.scope is not none))
  expect worlds.any(
    world => world.edits.any(
      change => change.undoes is some(id) and world.edits[id].undoes is not none
    )
  )
}
