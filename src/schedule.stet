// Keeps the steps in the order in which they arose, as far as they can be followed in it. They use
// the reader's two names for a feature, and skip any that it had in between. So where a name passes
// from one feature to another, a step could use it for the second while it still means the first.
import ./placeholders { Names }
import ./version { FeatureId, Version }

// The steps that one fragment asks for.
pub data Task {
  steps: List<Text>,  // With their placeholders.
  feature: FeatureId?,
  names: Names?,
  own_names: List<Text>,  // What the feature was called in that change, which they may spell out.
  is_rename: Bool,
}

pub fn Task.printed(self) -> List<Text> { @steps.map(step => placeholders.fill(step, @names)) }

fn Task.has_mark(self, mark: Str) -> Bool { @steps.any(step => step.contains(mark)) }

fn Task.uses_name(self, name: Str) -> Bool {
  Names { old_name, new_name } = @names else return false
  @own_names.has(name)
    or (name == old_name and @has_mark(placeholders.old_mark))
    or (name == new_name and @has_mark(placeholders.new_mark))
}

// Returns whether its steps can take the feature from any name to any other.
fn Task.can_move(self) -> Bool {
  @is_rename and @has_mark(placeholders.old_mark) and @has_mark(placeholders.new_mark)
}

// Returns the tasks' steps, with each one that takes a feature from name to name given just once.
// Any other, such as stopping a server, may be needed again.
pub fn folded_steps(tasks: [Task]) -> List<Text> {
  var steps = List<Text>(), moves = Set<Text>()
  for task in tasks {
    for step in task.steps {
      printed = placeholders.fill(step, task.names)
      if task.is_rename
          and step.contains(placeholders.old_mark)
          and step.contains(placeholders.new_mark) {
        if moves.has(printed) { continue }
        moves.add(printed)
      }

      steps.push(printed)
    }
  }

  steps
}

// Takes the tasks in the order in which they arose, and returns them in the order to do them in.
pub fn arrange(take arisen: List<Task>, start: Version, target: Version) -> List<Task> {
  var tasks = arisen
  loop {
    waits = name_waits(tasks, start, target)
    order = in_order(tasks, waits)
    if order.size == tasks.size { return order.map(at => copy tasks[at]) }

    // Features that trade names are waiting for each other.
    done = Set.of(order)
    stuck = positions(tasks).filter(at => not done.has(at))
    if stuck.first_where(at => tasks[at].can_move()) is some(mover) {
      own = stuck.filter(at => tasks[at].feature == tasks[mover].feature)
      spare = spare_name(tasks[mover], tasks, start, target)
      move_aside(edit tasks, own, spare)
    } else {
      // Their steps spell out the names, so the order that they were written for is the best one.
      var others = copy waits
      others.retain((at, _) => done.has(at))
      return in_order(tasks, others).map(at => copy tasks[at])
    }
  }
}

fn positions(tasks: [Task]) -> List<Size> { List.filled_by(tasks.size, at => at) }

// For each task that uses a name that its feature takes over, the last to use it for the old
// holder.
fn name_waits(tasks: [Task], start: Version, target: Version) -> Map<Size, Size> {
  var last_uses = Map<Text, Size>(), waits = Map<Size, Size>()
  for at, task in tasks {
    if used_name(task, start) is some(name) { last_uses[name] = at }
  }

  for at, task in tasks {
    name = used_name(task, target) else continue
    last_use = last_uses.get(name) else continue
    if tasks[last_use].feature != task.feature { waits[at] = last_use }
  }

  waits
}

// Returns the name that the task's feature has in this version, if the task uses it.
fn used_name(task: Task, version: Version) -> Text? {
  name = try version.names.get(try task.feature)
  if task.uses_name(name) { name } else { none }
}

// Keeps taking the oldest task that's waiting neither for a name nor for an earlier task of its
// feature. Those that never stop waiting are left out.
fn in_order(tasks: [Task], waits: Map<Size, Size>) -> List<Size> {
  var blocks = waits.map((at, blocker) => (blocker, at)), latest = Map<FeatureId, Size>()
  for at, task in tasks {
    feature = task.feature else continue
    if latest.put(feature, at) is some(earlier) { blocks.push((earlier, at)) }
  }

  var blocked = List.filled(tasks.size, List<Size>()), blocker_counts = List.filled(tasks.size, 0)
  for (blocker, at) in blocks {
    blocked[blocker].push(at)
    blocker_counts[at] += 1
  }

  var ready = Heap.of(positions(tasks).filter(at => blocker_counts[at] == 0), is_older)
  var order = List<Size>()
  while ready.pop(is_older) is some(next) {
    order.push(next)
    for at in blocked[next] {
      blocker_counts[at] -= 1
      if blocker_counts[at] == 0 { ready.push(at, is_older) }
    }
  }

  order
}

fn is_older(first: Size, second: Size) -> Bool { first < second }

// Returns a name that means nothing else to the reader, if possible the one that the rename gave.
fn spare_name(mover: Task, tasks: [Task], start: Version, target: Version) -> Text {
  var name = copy mover.own_names.last() else panic("a rename has two names")
  while start.feature_called(name) is not none
      or target.feature_called(name) is not none
      or tasks.any(task => task.feature != mover.feature and task.uses_name(name)) {
    name += "_tmp"
  }

  name
}

// Renames a feature to the spare name before its tasks at `own`, which then start from that name.
fn move_aside(edit tasks: List<Task>, own: [Size], spare: Str) {
  var first_halves = List<Task>()
  for at in own {
    edit task = tasks[at]
    names = task.names else panic("a feature has names")
    task.own_names.clear()
    if task.can_move() {
      first_halves.push(Task { ..task, names: Names { ..names, new_name: spare } })
    }

    task.names = Names { ..names, old_name: spare }
  }

  for index, half in take first_halves { tasks.insert(own[0] + index, half) }
}
