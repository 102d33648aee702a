// Steps for a timeline's notes that say which feature they're meant for, and ways to read them back
// from a guide.
import ../timelines { Product, Timeline }

// The feature that each name means in the reader's setup.
pub type Setup = Map<Text, Int>

pub fn setup_of(product: Product) -> Setup {
  var setup: Setup = Map()
  for id, feature in product.features {
    if feature.is_there { setup["n{feature.name}"] = id }
  }

  setup
}

pub const any_move = `move {old-name} {new-name}`

// A note's step, and the feature that it's meant for. A fix with no "in:" has none.
pub fn step_for(timeline: Timeline, id: Int, product: Product) -> (Text, Int)? {
  if not product.seen.has(id) { return none }
  (change, is_wanted) = timeline.aim(id)
  feature = product.touched[change]
  match (timeline.notes[change].act, is_wanted) {
    (:renames(_, _), _) => (any_move, feature)
    (:adds(_), true) | (:removes(_), false) => (`install {new-name}`, feature)
    (:adds(_), false) | (:removes(_), true) => (`delete {old-name}`, feature)
    else =>
      (if id % 2 == 0 { `mend {old-name}` } else { `mend {new-name}` }, try timeline.scope(change))
  }
}

pub fn steps_in(guide: Str) -> List<Text> {
  guide.lines().filter(line => line.contains(" for ")).map(line => copy line)
}

// Returns the names that the guide's first steps say to stop using.
pub fn stopped_names(guide: Str) -> List<Text> {
  var names = List<Text>()
  for line in guide.lines() {
    (number, some(rest)) = line.cut_text(". Stop using `") else continue
    names.push(rest.cut('`').0)
    expect number == "{names.size}"
  }

  names
}
