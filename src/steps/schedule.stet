// Keeps the tasks in their order, as far as they can be followed in it. A task that isn't unfolded
// has the reader's names for its feature, whenever it arose. So where a name passes from one
// feature to another, a step could use it for the second while it still means the first, and has to
// wait.
//
// Tasks can end up waiting for each other, as when two features trade names. waiting.stet finds
// such a deadlock, and this module has the ways out of one.
import ../placeholders { Names }
import ../version { FeatureId, Version }
import ./task { Task }
import ./waiting { Concession }

type Schedule {
  start: read Version,
  target: read Version,
  leading: List<Task> = [],  // These come before all of `tasks`, and wait for nothing.
  tasks: List<Task>,
  conceded: Set<Concession> = Set(),
}

// Returns the tasks in the order to do them in.
pub fn arrange(take tasks: List<Task>, start: Version, target: Version) -> List<Task> {
  var schedule = Schedule { start, target, tasks }
  loop {
    waiters = waiting.find(schedule.tasks, start, target, schedule.conceded)
    deadlock = waiting.deadlock(waiters)
      else return schedule.leading + waiting.in_order(waiters).map(at => copy schedule.tasks[at])
    schedule.loosen(deadlock)
  }
}

// Takes the first way out that suits one of the deadlock's tasks. Each concedes something new, or
// takes a task out of the waiting, so `arrange` ends.
fn Schedule.loosen(edit self, deadlock: [Size]) {
  if deadlock.first_where(at => @can_trail(@tasks[at], deadlock)) is some(fix) {
    @conceded.add(:trails(@tasks[fix].change))
  } else if deadlock.first_where(at => @can_move_aside(@tasks[at])) is some(rename) {
    @move_aside(rename, deadlock)
  } else if deadlock.first_where(at => @must_lead(@tasks[at], deadlock)) is some(undo) {
    @lead(undo)
  } else {
    // Their steps spell out the names, so the order that they were written for is the best one.
    for at in deadlock { @conceded.add(:keeps_order(feature_of(@tasks[at]))) }
  }
}

fn feature_of(task: Task) -> FeatureId {
  task.feature else panic("a fix that's in no feature is never in a deadlock")
}

// Returns whether a fix is in the deadlock because it waits for an undo in another feature, and can
// just as well come after its own feature's renames.
fn Schedule.can_trail(self, fix: Task, deadlock: [Size]) -> Bool {
  :mends(bug) = fix.purpose else return false
  not @conceded.has(:trails(fix.change))
    and deadlock.any(
      at => @tasks[at].purpose == :unmends(bug) and @tasks[at].feature != fix.feature
    )
    and not @tasks.any(own => own.change == fix.change and @tasks.any(other => other.outdates(own)))
}

fn Schedule.can_move_aside(self, rename: Task) -> Bool {
  rename.can_move() and not @conceded.has(:moved_aside(feature_of(rename)))
}

// Renames a feature to a spare name, just before its first task in the deadlock. That task and its
// later ones then start from the spare name.
fn Schedule.move_aside(edit self, rename: Size, deadlock: [Size]) {
  feature = feature_of(@tasks[rename])
  spare = @spare_name(@tasks[rename])
  first = deadlock.first_where(at => @tasks[at].feature == feature) else panic("the rename is one")

  var first_halves = List<Task>()
  for edit task in @tasks[first..] {
    if task.feature != feature { continue }

    // The feature no longer passes through the names of its day. If its tasks still counted as
    // using them, they'd go on waiting for the other features in the deadlock.
    task.day_names = none
    names = task.reader_names else panic("a feature has names")
    if task.can_move() {
      first_halves.push(Task { ..task, reader_names: Names { ..names, new_name: spare } })
    }

    task.reader_names = Names { ..names, old_name: spare }
  }

  for index, half in take first_halves { @tasks.insert(first + index, half) }
  @conceded.add(:moved_aside(feature))
}

// Returns a name that means nothing else to the reader, if possible the one that the rename gave.
fn Schedule.spare_name(self, rename: Task) -> Text {
  var name = rename.renaming().new_name
  while @start.feature_called(name) is not none
      or @target.feature_called(name) is not none
      or is_used_by_others(name, rename, @leading)
      or is_used_by_others(name, rename, @tasks) {
    name += "_tmp"
  }

  name
}

fn is_used_by_others(name: Str, own: Task, tasks: [Task]) -> Bool {
  tasks.any(task => task.feature != own.feature and task.uses_name(name))
}

// Returns whether an undo and its replacement in another feature wait for each other, and the order
// in which the steps arose won't do, since some have the reader's names and not those of their day.
// An undo that spells out its name of the day can't come before its feature has that name.
fn Schedule.must_lead(self, undo: Task, deadlock: [Size]) -> Bool {
  :unmends(bug) = undo.purpose else return false
  deadlock.any(at => @tasks[at].purpose == :mends(bug) and @tasks[at].feature != undo.feature)
    and deadlock.any(at => @tasks[at].fills_in_reader_names())
    and not (undo.is_unfolded and undo.day_names is some(day) and undo.spells_out(day.old_name))
}

// Puts an undo first of all. The reader has yet to take any step then, so both of its placeholders
// stand for the name in their version.
fn Schedule.lead(edit self, at: Size) {
  var undo = @tasks.remove(at)
  if @start.names.get(feature_of(undo)) is some(name) {
    undo.reader_names = Names.both(name)
    undo.is_unfolded = false
  }

  @leading.insert(0, undo)
}
