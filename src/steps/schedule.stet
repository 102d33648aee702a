// Keeps the steps in the order in which they arose, as far as they can be followed in it. They use
// the reader's two names for a feature, and skip any that it had in between. So where a name passes
// from one feature to another, a step could use it for the second while it still means the first.
import graph
import ../placeholders { Names }
import ../project { FragmentId }
import ../version { FeatureId, Version }
import ./task { Task }

// Takes the tasks in the order in which they arose, and returns them in the order to do them in.
pub fn arrange(take arisen: List<Task>, start: Version, target: Version) -> List<Task> {
  var tasks = arisen, moved = Set<FeatureId>(), as_written = Set<FeatureId>()
  var trailing = Set<FragmentId>()  // Fixes that their features' later steps don't wait for.

  // Each round but the last adds to one of those sets, or takes a task out of its feature.
  loop {
    blocked = waiters(tasks, start, target, as_written, trailing)
    cycles = graph.Graph.of_lists(blocked).cycles()
    first = cycles.find_where(cycle => cycle is not none)
      else return in_order(blocked).map(at => copy tasks[at])

    // Features that trade names are waiting for each other.
    trade = positions(tasks.size).filter(at => cycles[at] == cycles[first])
    if trade.first_where(at => not trailing.has(tasks[at].change) and can_trail(at, trade, tasks))
        is some(fix) {
      trailing.add(tasks[fix].change)
    } else if trade.first_where(at => tasks[at].can_move() and not moved.has(tasks[at].trader()))
        is some(mover) {
      feature = tasks[mover].trader()
      from = trade.first_where(at => tasks[at].feature == feature) else panic("the mover is one")
      own = positions(tasks.size).filter(at => at >= from and tasks[at].feature == feature)
      spare = spare_name(tasks[mover], tasks, start, target)
      move_aside(edit tasks, own, spare)
      moved.add(feature)
    } else if trade.first_where(at => must_lead(at, trade, tasks)) is some(undo) {
      lead = tasks.remove(undo).at_start(start)
      tasks.insert(0, lead)
    } else {
      // Their steps spell out the names, so the order that they were written for is the best one.
      as_written.extend(trade.map(at => tasks[at].trader()))
    }
  }
}

// Returns whether a fix is in the trade because it waits for an undo in another feature, and can
// just as well come after its own feature's renames.
fn can_trail(at: Size, trade: [Size], tasks: [Task]) -> Bool {
  fix = tasks[at]
  :mends(bug) = fix.purpose else return false
  trade.any(undo => tasks[undo].purpose == :unmends(bug) and tasks[undo].feature != fix.feature)
    and not tasks.any(own => own.change == fix.change and tasks.any(other => other.outdates(own)))
}

// Returns whether an undo and its replacement in another feature wait for each other, and the order
// in which the steps arose won't do, since some have the reader's names and not those of their day.
fn must_lead(at: Size, trade: [Size], tasks: [Task]) -> Bool {
  undo = tasks[at]
  :unmends(bug) = undo.purpose else return false
  trade.any(fix => tasks[fix].purpose == :mends(bug) and tasks[fix].feature != undo.feature)
    and trade.any(other => tasks[other].fills_in_reader_names())
    and not (undo.is_unfolded and undo.day_names is some(day) and undo.spells_out(day.old_name))
}

fn positions(count: Size) -> List<Size> { List.filled_by(count, at => at) }

// Who gets to use a name first.
type Turn = has_it_at_start | in_between | has_it_at_end

fn turn(task: Task, name: Str, start: Version, target: Version) -> Turn {
  match (start.names.get(task.trader()) == name, target.names.get(task.trader()) == name) {
    (true, true) if task.is_unfolded => :in_between  // Others may use it during the round trip.
    (true, _) => :has_it_at_start
    (false, true) => :has_it_at_end
    (false, false) => :in_between
  }
}

// For each task, those that wait for it: its feature's next one, its bug's next fix, and the next
// to use each name.
fn waiters(
  tasks: [Task],
  start: Version,
  target: Version,
  as_written: Set<FeatureId>,
  trailing: Set<FragmentId>,
) -> List<List<Int>> {
  var blocked = List.filled(tasks.size, List<Int>())
  var last_for_bug = Map<Text, Size>(), last_for_feature = Map<FeatureId, Size>()
  var by_name = Map<Text, List<(Int, Size, Size)>>(), held_since = Map<(FeatureId, Text), Size>()
  for at, task in tasks {
    if task.purpose is :mends(bug) and last_for_bug.get(bug) is some(last) {
      blocked[last].push(at)
    }

    if task.purpose is :mends(bug) | :unmends(bug) { last_for_bug[bug] = at }

    feature = task.feature else continue
    if last_for_feature.get(feature) is some(last) { blocked[last].push(at) }
    if not trailing.has(task.change) { last_for_feature[feature] = at }
    for name in task.used_names() {
      // Another feature may have had the name while this one was removed, but has to wait its turn.
      edit since = held_since.get_or_insert((feature, name), at)
      if task.is_rename() and task.gives(name) { since = at }
      by_name.get_or_insert(name, []).push(
        if as_written.has(feature) {
          (Int(Turn.in_between), at, at)
        } else {
          (Int(turn(task, name, start, target)), since, at)
        }
      )
    }
  }

  for queue in by_name.map((_, users) => users.sorted().map(user => user.2)) {
    for next in 1..queue.size { blocked[queue[next - 1]].push(queue[next]) }
  }

  blocked
}

// Keeps taking the oldest task that isn't waiting.
fn in_order(blocked: [List<Int>]) -> List<Size> {
  var blocker_counts = List.filled(blocked.size, 0)
  for waiting in blocked {
    for at in waiting { blocker_counts[at] += 1 }
  }

  var ready = Heap.of(positions(blocked.size).filter(at => blocker_counts[at] == 0), is_older)
  var order = List<Size>()
  while ready.pop(is_older) is some(next) {
    order.push(next)
    for at in blocked[next] {
      blocker_counts[at] -= 1
      if blocker_counts[at] == 0 { ready.push(at, is_older) }
    }
  }

  order
}

fn is_older(first: Size, second: Size) -> Bool { first < second }

// Returns a name that means nothing else to the reader, if possible the one that the rename gave.
fn spare_name(mover: Task, tasks: [Task], start: Version, target: Version) -> Text {
  var name = mover.renaming().new_name
  while start.feature_called(name) is not none
      or target.feature_called(name) is not none
      or tasks.any(task => task.feature != mover.feature and task.uses_name(name)) {
    name += "_tmp"
  }

  name
}

// Renames a feature to the spare name before its tasks at `own`, which then start from that name.
fn move_aside(edit tasks: List<Task>, own: [Size], spare: Str) {
  var first_halves = List<Task>()
  for at in own {
    edit task = tasks[at]
    names = task.reader_names else panic("a feature has names")

    // The feature no longer passes through the names of its day. If its tasks still counted as
    // using them, they'd go on waiting for the other features in the trade.
    task.day_names = none
    if task.can_move() {
      first_halves.push(Task { ..task, reader_names: Names { ..names, new_name: spare } })
    }

    task.reader_names = Names { ..names, old_name: spare }
  }

  for index, half in take first_halves { tasks.insert(own[0] + index, half) }
}
