// Tells the renames that take a feature somewhere from those that only lead round in a circle.
import ./project { FragmentId }

// A rename, in the direction in which the reader goes through it.
pub data Hop { rename: FragmentId, left: Text, reached: Text }

// The hops are one feature's, oldest first. Each needn't start where the one before it ended, since
// the reader may have had some renames already, and an undo can cancel an early one.
pub fn link_up(take hops: List<Hop>, keeps_detours: Bool) -> List<Hop> {
  var unused = hops, kept = List<Hop>()
  while origin(unused) is some(first_name) {
    var route = List<Hop>(), name = first_name
    while unused.find_where(hop => hop.left == name) is some(next) {
      name = unused[next].reached
      route.push(unused.remove(next))
      if keeps_detours { continue }
      if route.find_where(hop => hop.left == name) is some(detour) { route.truncate(detour) }
    }

    kept += route
  }

  kept
}

// Returns a name that's left more often than it's reached. Without one, the hops are all circles.
fn origin(hops: [Hop]) -> Text? {
  for Hop { left, .. } in hops {
    if hops.count(hop => hop.left == left) > hops.count(hop => hop.reached == left) { return left }
  }

  none
}
