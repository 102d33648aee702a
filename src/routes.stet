// Tells the renames that take a feature somewhere from those that only lead round in a circle.

// A rename, in the direction in which the reader goes through it, and its place in a list.
pub data Hop { at: Size, left: Text, reached: Text }

// The hops are one feature's, oldest first. Each needn't start where the one before it ended, since
// the reader may have had some renames already, and an undo can cancel an early one.
pub fn link_up(take hops: List<Hop>, keeps_detours: Bool) -> List<Hop> {
  var unused = hops, kept = List<Hop>()
  while origin(unused) is some(first_name) { kept += walk(edit unused, first_name, keeps_detours) }
  kept
}

// Links up the hops with every circle that touches their route, which ends at `last_name`.
pub fn link_up_all(hops: [Hop], last_name: Str) -> List<Hop> {
  var route = link_up(hops, keeps_detours: true)
  var unused = hops.filter(hop => not route.has(hop)), at = route.size
  loop {
    circle = walk(edit unused, route.get(at)?.left else last_name, keeps_detours: true)
    if not circle.is_empty() {
      route = route[..at] + circle + route[at..]
    } else if at == 0 {
      return route
    } else {
      at -= 1
    }
  }
}

// Keeps taking the oldest unused hop that goes on from where the last one ended.
fn walk(edit unused: List<Hop>, first_name: Str, keeps_detours: Bool) -> List<Hop> {
  var route = List<Hop>(), name = copy first_name
  while unused.find_where(hop => hop.left == name) is some(next) {
    name = unused[next].reached
    route.push(unused.remove(next))
    if keeps_detours { continue }
    if route.find_where(hop => hop.left == name) is some(detour) { route.truncate(detour) }
  }

  route
}

// Returns a name that's left more often than it's reached. Without one, the hops are all circles.
fn origin(hops: [Hop]) -> Text? {
  for Hop { left, .. } in hops {
    if hops.count(hop => hop.left == left) > hops.count(hop => hop.reached == left) { return left }
  }

  none
}
