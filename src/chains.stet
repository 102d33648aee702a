// A feature's renames are its *chain*. Those that lead back to a name that it has had, as in x to t
// and t to x, are a *round trip*, and take it nowhere.
import ./moves { Move }
import ./switches { Switch }
import ./version { FeatureId }

// Which of a chain's round trips are kept.
pub type RoundTrips =
  | skipped
  | on_the_way  // Those that you meet if you always take the oldest rename that leads on.
  | all         // Even those of a chain that leads nowhere, or whose renames an undo has reordered.

// A rename, in the direction in which the reader goes through it, and its place among the switches.
type Hop { at: Size, left: Text, reached: Text }

// Returns the switches that aren't renames, and then each chain, from its old name to its new.
pub fn link_up(
  move: Move,
  switched: [Switch],
  round_trips: fn(FeatureId) -> RoundTrips,
) -> List<Switch> {
  var linked = List<Switch>(), chains = Map<FeatureId, List<Hop>>()
  for at, switch in switched {
    if switch.subject is :name(feature) and switch.renaming(move) is some(names) {
      hop = Hop { at, left: names.old_name, reached: names.new_name }
      chains.get_or_insert(feature, []).push(hop)
    } else {
      linked.push(switch)
    }
  }

  target = move.target.version
  for feature, hops in chains {
    route = match round_trips(feature) {
      :skipped => find_route(hops, keeps_round_trips: false)
      :on_the_way => find_route(hops, keeps_round_trips: true)
      :all => full_route(hops, target.names.get(feature) else target.final_names[feature])
    }

    linked += route.map(hop => copy switched[hop.at])
  }

  linked
}

// The hops are one feature's, oldest first. Each needn't start where the one before it ended, since
// the reader may have had some renames already, and an undo can cancel an early one.
fn find_route(take hops: List<Hop>, keeps_round_trips: Bool) -> List<Hop> {
  var unused = hops, kept = List<Hop>()
  while origin(unused) is some(name) { kept += walk(edit unused, name, keeps_round_trips) }
  kept
}

// Adds every round trip that touches the route, which ends at `last_name`.
fn full_route(hops: [Hop], last_name: Str) -> List<Hop> {
  var route = find_route(hops, keeps_round_trips: true)
  taken = Set.of(route.map(hop => hop.at))
  var unused = hops.filter(hop => not taken.has(hop.at)), at = route.size
  loop {
    round_trip = walk(edit unused, route.get(at)?.left else last_name, keeps_round_trips: true)
    if not round_trip.is_empty() {
      route = route[..at] + round_trip + route[at..]
    } else if at == 0 {
      return route
    } else {
      at -= 1
    }
  }
}

// Keeps taking the oldest unused hop that goes on from where the last one ended.
fn walk(edit unused: List<Hop>, first_name: Str, keeps_round_trips: Bool) -> List<Hop> {
  var route = List<Hop>(), name = copy first_name
  while unused.find_where(hop => hop.left == name) is some(next) {
    name = unused[next].reached
    route.push(unused.remove(next))
    if keeps_round_trips { continue }
    if route.find_where(hop => hop.left == name) is some(departure) { route.truncate(departure) }
  }

  route
}

// Returns a name that's left more often than it's reached. Without one, only round trips remain.
fn origin(hops: [Hop]) -> Text? {
  for Hop { left, .. } in hops {
    if hops.count(hop => hop.left == left) > hops.count(hop => hop.reached == left) { return left }
  }

  none
}
