// Says which tasks wait for which. Every task is known by its place in the list that's given.
import graph
import ../project { FragmentId }
import ../version { FeatureId, Version }
import ./task { Task }

// What schedule.stet has given up, to get out of a deadlock.
pub type Concession =
  | trails(fix: FragmentId)  // Its feature's later tasks don't wait for it.
  | moved_aside(FeatureId)   // It goes through a spare name, which it can only do once.
  | keeps_order(FeatureId)   // It uses each name in the order in which the tasks arose.

// For each task, those that wait for it.
pub type Waiters = List<List<Int>>

pub fn find(tasks: [Task], start: Version, target: Version, conceded: Set<Concession>) -> Waiters {
  var waiters: Waiters = List.filled(tasks.size, List<Int>())
  wait_for_bugs(edit waiters, tasks)
  wait_for_features(edit waiters, tasks, conceded)
  for _, users in users_by_name(tasks, start, target, conceded) {
    wait_in_line(edit waiters, users)
  }

  waiters
}

// A fix waits for the task before it for the same bug, which may undo the reader's own fix.
fn wait_for_bugs(edit waiters: Waiters, tasks: [Task]) {
  var latest = Map<Text, Size>()
  for at, task in tasks {
    if task.purpose is :mends(bug) and latest.get(bug) is some(last) { waiters[last].push(at) }
    if task.purpose is :mends(bug) | :unmends(bug) { latest[bug] = at }
  }
}

// A task waits for the one before it for the same feature.
fn wait_for_features(edit waiters: Waiters, tasks: [Task], conceded: Set<Concession>) {
  var latest = Map<FeatureId, Size>()
  for at, task in tasks {
    feature = task.feature else continue
    if latest.get(feature) is some(last) { waiters[last].push(at) }
    if not conceded.has(:trails(task.change)) { latest[feature] = at }
  }
}

// Which feature gets to use a name first.
type Turn = has_it_at_start | in_between | has_it_at_end

// A task that uses a name. `held_since` is the task with which its feature took that name.
type User { at: Size, turn: Turn, held_since: Size }

// Of the tasks that use one name, each waits for the one whose turn comes before its own.
fn wait_in_line(edit waiters: Waiters, users: [User]) {
  line = users.sorted_by(user => (Int(user.turn), user.held_since, user.at))
  for next in 1..line.size { waiters[line[next - 1].at].push(line[next].at) }
}

fn users_by_name(
  tasks: [Task],
  start: Version,
  target: Version,
  conceded: Set<Concession>,
) -> Map<Text, List<User>> {
  var users = Map<Text, List<User>>(), taken_at = Map<(FeatureId, Text), Size>()
  for at, task in tasks {
    feature = task.feature else continue
    for name in task.used_names() {
      // Another feature may have had the name while this one was removed, but has to wait its turn.
      edit held_since = taken_at.get_or_insert((feature, name), at)
      if task.is_rename() and task.gives(name) { held_since = at }
      user = if conceded.has(:keeps_order(feature)) {
        User { at, turn: :in_between, held_since: at }
      } else {
        (had_it, gets_it) = (start.names.get(feature) == name, target.names.get(feature) == name)
        User { at, turn: turn_for(had_it, gets_it, task.is_unfolded), held_since }
      }

      users.get_or_insert(name, []).push(user)
    }
  }

  users
}

table turn_for(had_it: Bool, gets_it: Bool, is_unfolded: Bool) -> Turn {
  true  | true  | true => :in_between  // Others may use it during the round trip.
  true  | _     | _    => :has_it_at_start
  false | true  | _    => :has_it_at_end
  false | false | _    => :in_between
}

// Returns the oldest group of tasks that all wait for each other, if there is one.
pub fn deadlock(waiters: Waiters) -> List<Size>? {
  cycles = graph.Graph.of_lists(waiters).cycles()
  first = try cycles.find_where(cycle => cycle is not none)
  positions(waiters.size).filter(at => cycles[at] == cycles[first])
}

// Keeps taking the oldest task that isn't waiting. There has to be no deadlock.
pub fn in_order(waiters: Waiters) -> List<Size> {
  var blocker_counts = List.filled(waiters.size, 0)
  for held_up in waiters {
    for at in held_up { blocker_counts[at] += 1 }
  }

  var ready = Heap.of(positions(waiters.size).filter(at => blocker_counts[at] == 0), is_older)
  var order = List<Size>()
  while ready.pop(is_older) is some(next) {
    order.push(next)
    for at in waiters[next] {
      blocker_counts[at] -= 1
      if blocker_counts[at] == 0 { ready.push(at, is_older) }
    }
  }

  order
}

fn is_older(first: Size, second: Size) -> Bool { first < second }

fn positions(count: Size) -> List<Size> { List.filled_by(count, at => at) }
