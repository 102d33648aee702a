// Keeps the steps in the order in which they arose, as far as they can be followed in it. They use
// the reader's two names for a feature, and skip any that it had in between. So where a name passes
// from one feature to another, a step could use it for the second while it still means the first.
import graph
import ./placeholders { Names }
import ./project { FragmentId }
import ./version { FeatureId, Version }

// What a task does for the reader. An undo has the purpose of the opposite change.
pub type Purpose = sets_up | renames | removes | mends(bug: Text) | unmends(bug: Text)

// The steps that one fragment asks for.
pub data Task {
  steps: List<Text>,   // With their placeholders.
  change: FragmentId,  // The fragment itself, or the change that it undoes or brings back.
  feature: FeatureId?,
  names: Names?,
  own_names: List<Text>,  // What the feature was called in that change, which they may spell out.
  purpose: Purpose,
  is_unfolded: Bool = false,  // Its placeholders stand for its own names, and not the reader's.
}

fn Task.is_rename(self) -> Bool { @purpose is :renames }

fn Task.placeholder_names(self) -> Names? {
  if not @is_unfolded { return @names }
  Names { old_name: @own_names[0], new_name: @own_names[@own_names.size - 1] }
}

pub fn Task.printed(self) -> List<Text> {
  @steps.map(step => placeholders.fill(step, @placeholder_names()))
}

fn Task.has_mark(self, mark: Str) -> Bool { @steps.any(step => step.contains(mark)) }

fn Task.fills_in(self, name: Str) -> Bool {
  Names { old_name, new_name } = @placeholder_names() else return false
  (name == old_name and @has_mark(placeholders.old_mark))
    or (name == new_name and @has_mark(placeholders.new_mark))
}

fn Task.uses_name(self, name: Str) -> Bool { @own_names.has(name) or @fills_in(name) }

pub fn Task.spells_out(self, name: Str) -> Bool { @steps.any(step => spells_out(step, name)) }

fn Task.prints_name(self, name: Str) -> Bool { @fills_in(name) or @spells_out(name) }

// Returns whether its printed steps give its feature this name. An addition's placeholder for the
// target's name doesn't count.
pub fn Task.gives(self, name: Str) -> Bool {
  is_filled_in = @placeholder_names()?.new_name == name and @has_mark(placeholders.new_mark)
  is_spelled = @own_names.last() == name and @spells_out(name)
  match @purpose {
    :renames => is_filled_in or is_spelled
    :sets_up => is_spelled or (@is_unfolded and @fills_in(name))
    :removes | :mends(_) | :unmends(_) => false
  }
}

// Returns whether it renames its feature from this name, or removes it under this name.
fn Task.frees(self, name: Str, start: Version) -> Bool {
  if @is_rename() {
    return @own_names.first() == name
      or (@placeholder_names()?.old_name == name and @has_mark(placeholders.old_mark))
  }

  is_known = @is_unfolded or start.feature_called(name) == @feature
  @purpose is :removes and is_known and @uses_name(name)
}

// Returns whether it's a rename after which the other task would print a name that's out of date.
pub fn Task.outdates(self, other: Task) -> Bool {
  if not @is_rename() or @feature != other.feature { return false }
  Names { old_name, new_name } = @names else panic("a feature has names")
  (old_name != new_name and other.prints_name(old_name))
    or (@own_names.first() is some(left) and other.prints_name(left))
}

// Returns whether its steps can take the feature from any name to any other.
fn Task.can_move(self) -> Bool {
  @is_rename()
    and not @is_unfolded
    and @has_mark(placeholders.old_mark)
    and @has_mark(placeholders.new_mark)
}

// Returns whether it's a rename with a step that spells out both of its names.
pub fn Task.spells_out_rename(self) -> Bool {
  @is_rename() and @steps.any(step => @own_names.all(name => spells_out(step, name)))
}

// Returns whether the step has both placeholders, or spells out both of the reader's names.
fn Task.is_whole_rename(self, step: Str) -> Bool {
  Names { old_name, new_name } = @names else return false
  is_spelled = old_name != new_name
    and [old_name, new_name].all(name => @own_names.has(name) and spells_out(step, name))
  has_marks = step.contains(placeholders.old_mark) and step.contains(placeholders.new_mark)
  @is_rename() and (is_spelled or has_marks)
}

// Returns the tasks' steps, with each one that takes a feature from name to name given just once.
// Any other, such as stopping a server, may be needed again.
pub fn folded_steps(tasks: [Task]) -> List<Text> {
  var steps = List<Text>(), moves = Set<(FragmentId?, Text)>()
  for task in tasks {
    // In unfolded chains, two renames may need the same step.
    hop: FragmentId? = if task.is_unfolded { task.change } else { none }
    for step in task.steps {
      printed = placeholders.fill(step, task.placeholder_names())
      if task.is_whole_rename(step) {
        if moves.has((hop, printed)) { continue }
        moves.add((hop, printed))
      }

      steps.push(printed)
    }
  }

  steps
}

// Takes the tasks in the order in which they arose, and returns them in the order to do them in.
pub fn arrange(take arisen: List<Task>, start: Version, target: Version) -> List<Task> {
  var tasks = arisen, moved = Set<FeatureId>(), as_written = Set<FeatureId>()
  var trailing = Set<FragmentId>()  // Fixes that their features' later steps don't wait for.

  // Each round but the last adds to one of those sets, or takes a task out of its feature.
  loop {
    blocked = waiters(tasks, start, target, as_written, trailing)
    cycles = graph.Graph.of_lists(blocked).cycles()
    first = cycles.find_where(cycle => cycle is not none)
      else return in_order(blocked).map(at => copy tasks[at])

    // Features that trade names are waiting for each other.
    trade = positions(tasks.size).filter(at => cycles[at] == cycles[first])
    if trade.first_where(at => not trailing.has(tasks[at].change) and can_trail(at, trade, tasks))
        is some(fix) {
      trailing.add(tasks[fix].change)
    } else if trade.first_where(at => tasks[at].can_move() and not moved.has(tasks[at].trader()))
        is some(mover) {
      feature = tasks[mover].trader()
      from = trade.first_where(at => tasks[at].feature == feature) else panic("the mover is one")
      own = positions(tasks.size).filter(at => at >= from and tasks[at].feature == feature)
      spare = spare_name(tasks[mover], tasks, start, target)
      move_aside(edit tasks, own, spare)
      moved.add(feature)
    } else if trade.first_where(at => must_lead(at, trade, tasks)) is some(undo) {
      lead = tasks.remove(undo).at_start(start)
      tasks.insert(0, lead)
    } else {
      // Their steps spell out the names, so the order that they were written for is the best one.
      as_written.extend(trade.map(at => tasks[at].trader()))
    }
  }
}

// Returns whether a fix is in the trade because it waits for an undo in another feature, and can
// just as well come after its own feature's renames.
fn can_trail(at: Size, trade: [Size], tasks: [Task]) -> Bool {
  fix = tasks[at]
  :mends(bug) = fix.purpose else return false
  trade.any(undo => tasks[undo].purpose == :unmends(bug) and tasks[undo].feature != fix.feature)
    and not tasks.any(own => own.change == fix.change and tasks.any(other => other.outdates(own)))
}

// Returns whether an undo and its replacement in another feature wait for each other, and the order
// in which the steps arose won't do, since some have the reader's names and not those of their day.
fn must_lead(at: Size, trade: [Size], tasks: [Task]) -> Bool {
  undo = tasks[at]
  :unmends(bug) = undo.purpose else return false
  trade.any(fix => tasks[fix].purpose == :mends(bug) and tasks[fix].feature != undo.feature)
    and trade.any(other => tasks[other].is_folded())
    and not (undo.is_unfolded and undo.spells_out(undo.own_names[0]))
}

fn Task.is_folded(self) -> Bool {
  not @is_unfolded and @steps.any(step => placeholders.has_any(step))
}

// The same task for a reader who has yet to take any step, so that it waits for nothing.
fn Task.at_start(self, start: Version) -> Task {
  name = start.names.get(@trader()) else return Task { ..self, feature: none }
  names = Names { old_name: name, new_name: name }
  Task { ..self, feature: none, names, is_unfolded: false }
}

// The task at `at` gives one feature a name, or takes it away, while another, the holder, has it.
pub data Clash { at: Size, name: Text, holder: FeatureId }

// Follows the tasks in order, as the reader will.
pub fn clashes(tasks: [Task], start: Version) -> List<Clash> {
  var found = List<Clash>(), by_name = Map<Text, Set<FeatureId>>()
  for at, task in tasks {
    feature = task.feature else continue
    for name in task.used_names() {
      edit holders = by_name.get_or_insert_by(name, () => {
        if start.feature_called(name) is some(first) { Set.of([first]) } else { Set() }
      })

      if task.gives(name) {
        holders.add(feature)
      } else if not (task.frees(name, start) and holders.swap_remove(feature)) {
        continue
      }

      for holder in holders {
        if holder != feature { found.push(Clash { at, name, holder }) }
      }
    }
  }

  found
}

// Returns the features with unfolded chains that still have a name when another's step needs it.
pub fn chains_in_the_way(tasks: [Task], start: Version) -> Set<FeatureId> {
  unfolded = Set.of(tasks.filter_map(task => if task.is_unfolded { task.feature } else { none }))
  unfolded.intersection(Set.of(clashes(tasks, start).map(clash => clash.holder)))
}

fn Task.trader(self) -> FeatureId { @feature else panic("only a feature's task waits") }

pub fn positions(count: Size) -> List<Size> { List.filled_by(count, at => at) }

// Returns the names that the task uses. One that its feature only has between the two versions
// counts just if it's printed.
fn Task.used_names(self) -> Set<Text> {
  Names { old_name, new_name } = @names else return Set()
  var names = Set.of(@own_names.filter(name => @prints_name(name)))
  if @uses_name(old_name) { names.add(old_name) }
  if @uses_name(new_name) { names.add(new_name) }
  names
}

fn spells_out(step: Str, name: Str) -> Bool {
  if not step.contains(name) { return false }  // This is much quicker than the rest.

  text = placeholders.fill(" {step} ", Names { old_name: " ", new_name: " " })
  parts = text.split_text(name)
  for at in 1..parts.size {
    if is_word_break(parts[at - 1].bytes.last()) and is_word_break(parts[at].get(0)) { return true }
  }

  false
}

expect spells_out(each("t", "to `t`.", "t.conf"), "t")
expect not spells_out(each("to it", "tt"), "t") and not spells_out(placeholders.new_mark, "new")

fn is_word_break(byte: u8?) -> Bool { byte is some(c) and not c.is_letter() and not c.is_digit() }

// Who gets to use a name first.
type Turn = has_it_at_start | in_between | has_it_at_end

fn Task.turn(self, name: Str, start: Version, target: Version) -> Turn {
  match (start.names.get(@trader()) == name, target.names.get(@trader()) == name) {
    (true, true) if @is_unfolded => :in_between  // Others may use it during the round trip.
    (true, _) => :has_it_at_start
    (false, true) => :has_it_at_end
    (false, false) => :in_between
  }
}

// For each task, those that wait for it: its feature's next one, its bug's next fix, and the next
// to use each name.
fn waiters(
  tasks: [Task],
  start: Version,
  target: Version,
  as_written: Set<FeatureId>,
  trailing: Set<FragmentId>,
) -> List<List<Int>> {
  var blocked = List.filled(tasks.size, List<Int>())
  var last_for_bug = Map<Text, Size>(), last_for_feature = Map<FeatureId, Size>()
  var by_name = Map<Text, List<(Int, Size, Size)>>(), held_since = Map<(FeatureId, Text), Size>()
  for at, task in tasks {
    if task.purpose is :mends(bug) and last_for_bug.get(bug) is some(last) {
      blocked[last].push(at)
    }

    if task.purpose is :mends(bug) | :unmends(bug) { last_for_bug[bug] = at }

    feature = task.feature else continue
    if last_for_feature.get(feature) is some(last) { blocked[last].push(at) }
    if not trailing.has(task.change) { last_for_feature[feature] = at }
    for name in task.used_names() {
      // Another feature may have had the name while this one was removed, but has to wait its turn.
      edit since = held_since.get_or_insert((feature, name), at)
      if task.is_rename() and task.gives(name) { since = at }
      by_name.get_or_insert(name, []).push(
        if as_written.has(feature) {
          (Int(Turn.in_between), at, at)
        } else {
          (Int(task.turn(name, start, target)), since, at)
        }
      )
    }
  }

  for queue in by_name.map((_, users) => users.sorted().map(user => user.2)) {
    for next in 1..queue.size { blocked[queue[next - 1]].push(queue[next]) }
  }

  blocked
}

// Keeps taking the oldest task that isn't waiting.
fn in_order(blocked: [List<Int>]) -> List<Size> {
  var blocker_counts = List.filled(blocked.size, 0)
  for waiting in blocked {
    for at in waiting { blocker_counts[at] += 1 }
  }

  var ready = Heap.of(positions(blocked.size).filter(at => blocker_counts[at] == 0), is_older)
  var order = List<Size>()
  while ready.pop(is_older) is some(next) {
    order.push(next)
    for at in blocked[next] {
      blocker_counts[at] -= 1
      if blocker_counts[at] == 0 { ready.push(at, is_older) }
    }
  }

  order
}

fn is_older(first: Size, second: Size) -> Bool { first < second }

// Returns a name that means nothing else to the reader, if possible the one that the rename gave.
fn spare_name(mover: Task, tasks: [Task], start: Version, target: Version) -> Text {
  var name = copy mover.own_names.last() else panic("a rename has two names")
  while start.feature_called(name) is not none
      or target.feature_called(name) is not none
      or tasks.any(task => task.feature != mover.feature and task.uses_name(name)) {
    name += "_tmp"
  }

  name
}

// Renames a feature to the spare name before its tasks at `own`, which then start from that name.
fn move_aside(edit tasks: List<Task>, own: [Size], spare: Str) {
  var first_halves = List<Task>()
  for at in own {
    edit task = tasks[at]
    names = task.names else panic("a feature has names")
    task.own_names.clear()
    if task.can_move() {
      first_halves.push(Task { ..task, names: Names { ..names, new_name: spare } })
    }

    task.names = Names { ..names, old_name: spare }
  }

  for index, half in take first_halves { tasks.insert(own[0] + index, half) }
}
