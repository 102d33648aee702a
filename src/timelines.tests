// Fragments that are drawn with no thought for each other, and a plain reading of README.md that
// says what each release then has, or which fragments are to blame. It uses none of the real code.
import random { Rng }
import ./history { History }
import ./project { SourceFile, Sources }

// Names, bugs and fragments are all numbers.
pub type Act = adds(Int) | renames(Int, Int) | removes(Int) | fixes(Int, scope: Int?) | undoes(Int)
pub data Note { act: Act, releases: List<Int> }
pub data Timeline { parents: List<Int?>, notes: List<Note> = [] }

pub data Feature { name: Int, is_there: Bool = true }

pub data Product {
  features: Map<Int, Feature> = Map(),  // By the note that added each.
  seen: Set<Int> = Set(),               // The notes that have been applied.
  active: Set<Int> = Set(),             // The changes that are in effect.
  touched: Map<Int, Int> = Map(),       // The feature that each change was made to.
  namings: List<(Int, Int)> = [],       // Each name that was given, and to which feature.
  switches: List<(Int, Size)> = [],     // Each change that was switched, after how many namings.
}

pub data Blame { notes: List<Int> }

pub fn Product.holder(self, name: Int) -> Int? {
  @features.keys().first_where(id => @features[id] == Feature { name })
}

fn Product.give(edit self, feature: Int, name: Int) -> Int? {
  if @holder(name) is not none { return none }
  @features[feature] = Feature { name }
  @namings.push((name, feature))
  feature
}

fn Product.drop(edit self, feature: Int) -> Int? {
  if not @features[feature].is_there { return none }
  @features[feature].is_there = false
  feature
}

pub fn Timeline.ids(self) -> List<Int> { List.filled_by(@notes.size, id => Int(id)) }

// The change at the end of a chain of undos, and whether this note wants it in effect.
pub fn Timeline.aim(self, id: Int) -> (Int, Bool) {
  :undoes(target) = @notes[id].act else return (id, true)
  (change, is_wanted) = @aim(target)
  (change, not is_wanted)
}

pub fn Timeline.fixes(self, product: Product) -> Map<Int, Int> {
  var fixes = Map<Int, Int>()
  for id in product.active {
    if @notes[id].act is :fixes(bug, _) { fixes[bug] = id }
  }

  fixes
}

// Returns none if the note doesn't fit.
fn Timeline.applied(self, id: Int, before: Product, waiting: [Int]) -> Product? {
  if @notes[id].act is :undoes(target) and (waiting.has(target) or not before.seen.has(target)) {
    return none
  }

  (change, is_wanted) = @aim(id)
  if before.active.has(change) == is_wanted { return none }

  var after = before
  feature = try match (@notes[change].act, is_wanted) {
    (:adds(name), true) => after.give(change, before.features.get(change)?.name else name)
    (:adds(_), false) => after.drop(change)
    (:renames(from, to), true) | (:renames(to, from), false) =>
      after.give(try before.holder(from), to)
    (:removes(name), true) => after.drop(try before.holder(name))
    (:removes(name), false) => after.give(before.touched[change], name)
    (:fixes(bug, _), true) if @fixes(before).has(bug) => none
    else => some(change)
  }

  if after.touched.get_or_insert(change, feature) != feature { return none }
  after.seen.add(id)
  after.switches.push((change, after.namings.size))
  if is_wanted { after.active.add(change) } else { after.active.swap_remove(change) }
  after
}

fn Timeline.is_inherited(self, id: Int, product: Product, release: Int) -> Bool {
  if not product.seen.has(id) { return false }
  (change, is_wanted) = @aim(id)
  product.active.has(change) == is_wanted and match @notes[id].act {
    :adds(_) => product.features[id].is_there
    :renames(from, _) => product.holder(from) != product.touched[id]
    :undoes(target) => not @notes[target].releases.has(release)
    else => true
  }
}

// Fails with the notes that never fit, in the first release on the way that has any.
pub fn Timeline.product(self, release: Int) -> Product fails Blame {
  var product = if @parents[release] is some(parent) { @product(parent) } else { Product {} }
  var waiting = @ids()
  waiting.retain(id => @notes[id].releases.has(release) and not @is_inherited(id, product, release))
  for _ in 0..waiting.size {
    for id in copy waiting {
      product = @applied(id, product, waiting) else continue
      waiting.retain(other => other != id)
    }
  }

  if not waiting.is_empty() { fail Blame { notes: waiting } }
  product
}

// The feature that a fix's "in:" means, if there's just one, and all its releases have had it.
pub fn Timeline.scope(self, id: Int) -> Int? {
  :fixes(_, some(name)) = @notes[id].act else return none
  products = @notes[id].releases.map(release => @product(release))
  present = products.filter_map(product => product.holder(name))
  past =
    products.filter_map(product => (try product.namings.last_where(given => given.0 == name)).1)
  [feature] = Set.of(if present.is_empty() { past } else { present }).keys() else return none
  if products.all(product => product.features.has(feature)) { feature } else { none }
}

// Each list of notes that the timeline could rightly be refused for. A sound timeline has none.
pub fn Timeline.faults(self) -> List<List<Int>> {
  var faults = List<List<Int>>(), unclear = List<Int>()
  for release in 0..@parents.size {
    _ = @product(release) catch blame { faults.push(blame.notes) }
  }

  if not faults.is_empty() { return faults }

  for id, note in @notes {
    has_scope = note.act is :fixes(_, some(_)) and not note.releases.is_empty()
    if has_scope and @scope(id) is none { unclear.push(id) }
  }

  if unclear.is_empty() { [] } else { [unclear] }
}

// Seven releases, most of which follow the one before, and no notes.
pub fn Timeline.new(edit rng: Rng) -> Timeline {
  var parents: List<Int?> = [none]
  for release in 1..7 {
    parents.push(if rng.below(3) == 0 { rng.below(release) } else { release - 1 })
  }

  Timeline { parents }
}

// Adds a note, or lists an old one in one more release.
pub fn Timeline.extended(self, edit rng: Rng) -> Timeline {
  var next = self
  name = rng.below(4)

  // Work mostly goes forward, so that long stories about one name can build up.
  current = min(@notes.size / 6, @parents.size - 1)
  release = if rng.below(3) == 0 { rng.below(@parents.size) } else { current }
  act: Act = match rng.below(14) {
    0 | 1 => :adds(name)
    2..=5 => :renames(name, (name + 1 + rng.below(3)) % 4)
    6 => :removes(name)
    7 => :fixes(rng.below(2), if rng.below(3) == 0 { none } else { name })
    8..=10 if not @notes.is_empty() => {
      next.notes[rng.below(@notes.size)].releases.push_unique(release)
      return next
    }
    else => :undoes(rng.below(@notes.size + 1))
  }

  next.notes.push(Note { act, releases: if rng.below(20) == 0 { [] } else { [release] } })
  next
}

// Tries this many extensions, and keeps each that's wanted and leaves the timeline sound.
pub fn Timeline.grow(
  edit self,
  edit rng: Rng,
  tries: Int,
  is_wanted: fn(edit Rng, Timeline) -> Bool,
) {
  for _ in 0..tries {
    next = @extended(edit rng)
    if is_wanted(edit rng, next) and next.faults().is_empty() { self = next }
  }
}

// A sound timeline with any kind of work in it.
pub fn Timeline.sound(edit rng: Rng, tries: Int) -> Timeline {
  var timeline = Timeline.new(edit rng)
  timeline.grow(edit rng, tries, (edit _, _) => true)
  timeline
}

// A sound timeline that may go on mostly with renames, so that its features last long enough to
// trade names.
pub fn Timeline.with_trades(edit rng: Rng) -> Timeline {
  var timeline = Timeline.new(edit rng)
  odds = 1 + rng.below(6)
  timeline.grow(edit rng, 15, (edit _, _) => true)
  timeline.grow(edit rng, 235, (edit dice, next) => {
    next.notes.last()?.act is some(:renames(_, _)) or dice.below(odds) == 0
  })

  timeline
}

// A sound timeline that's written a release at a time, whose work keeps being undone and landing
// again. Its renames are never undone.
pub fn Timeline.restless(edit rng: Rng) -> Timeline {
  var timeline = Timeline.new(edit rng)
  for name in 0..2 {
    timeline.notes.push(Note { act: :adds(name), releases: [0] })
  }

  for release in 0..timeline.parents.size {
    var switched = Set<Int>()  // Once in a release is enough.
    for _ in 0..25 {
      // One bug gets half of the attention, so that its fixes replace each other over and over.
      ids = timeline.ids()
      favorites = ids.filter(id => timeline.notes[timeline.aim(id).0].act is :fixes(0, _))
      earlier = rng.choice(if rng.below(2) == 0 { favorites } else { ids }) else 0
      name = rng.below(4)
      act: Act? = match rng.below(20) {
        0 => :adds(name)
        1..=4 => :renames(name, (name + 1 + rng.below(3)) % 4)
        5 => :removes(name)
        6 | 7 => :fixes(rng.below(2), if rng.below(4) == 0 { none } else { name })
        8..=12 if timeline.notes[earlier].act is not :renames(_, _) => :undoes(earlier)
        else => none
      }

      var next = copy timeline
      if act is some(new_act) { next.notes.push(Note { act: new_act, releases: [] }) }
      id = if act is none { earlier } else { timeline.notes.size }
      next.notes[id].releases.push_unique(release)
      change = next.aim(id).0
      if not switched.has(change) and next.faults().is_empty() {
        timeline = next
        switched.add(change)
      }
    }
  }

  timeline
}

// Gives the timeline to the real code. `rest` is what follows each note's two fields.
pub fn Timeline.history(self, rest: fn(Int) -> Text) -> History { History.of(@sources(rest)) }

pub fn Timeline.sources(self, rest: fn(Int) -> Text) -> Sources {
  var tree = "", files = List<SourceFile>()
  for release, parent in @parents {
    tree += if parent is some(earlier) { "{release} follows {earlier}\n" } else { "{release}\n" }
  }

  for id, note in @notes {
    field = match note.act {
      :adds(name) => "adds: n{name}"
      :renames(from, to) => "renames: n{from} -> n{to}"
      :removes(name) => "removes: n{name}"
      :fixes(bug, none) => "fixes: #{bug}"
      :fixes(bug, some(name)) => "fixes: #{bug}\nin: n{name}"
      :undoes(target) => "undoes: {target}"
    }

    listed = note.releases.map(release => "{release}").join(", ")
    files.push(SourceFile { name: "{id}.md", text: "{field}\nreleases: {listed}\n{rest(id)}" })
  }

  Sources { releases_text: tree, files }
}
