// The unit that's chosen and ordered on the way to a guide's steps, and the names that it uses.
// pipeline.stet explains the terms.
import ../placeholders { Names }
import ../project { FragmentId }
import ../releases { ReleaseId }
import ../switches { Subject }
import ../version { FeatureId, Version }

// What a task does for the reader. An undo has the purpose of the opposite change.
pub type Purpose = sets_up | renames | removes | mends(bug: Text) | unmends(bug: Text)

// The steps that one fragment asks for.
pub data Task {
  steps: List<Text>,   // With their placeholders.
  change: FragmentId,  // The fragment itself, or the change that it undoes or brings back.
  is_return: Bool,     // The fragment is an undo that brings that change back.
  subject: Subject,
  purpose: Purpose,
  feature: FeatureId?,

  // Where it arose in the target's history.
  release: ReleaseId,
  position: Size,

  // Only a rename has two different names of the day. A fix has none unless it's unfolded, and no
  // reader's names either if it's in no feature.
  reader_names: Names?,
  day_names: Names?,
  is_unfolded: Bool = false,
}

pub fn Task.is_rename(self) -> Bool { @purpose is :renames }

// Only for a rename whose feature hasn't been moved aside to a spare name.
pub fn Task.renaming(self) -> Names { @day_names else panic("a rename has two names") }

pub fn Task.placeholder_names(self) -> Names? {
  if @is_unfolded { @day_names } else { @reader_names }
}

pub fn Task.printed(self) -> List<Text> {
  @steps.map(step => placeholders.fill(step, @placeholder_names()))
}

fn Task.has_mark(self, mark: Str) -> Bool { @steps.any(step => step.contains(mark)) }

fn Task.fills_in(self, name: Str) -> Bool {
  Names { old_name, new_name } = @placeholder_names() else return false
  (name == old_name and @has_mark(placeholders.old_mark))
    or (name == new_name and @has_mark(placeholders.new_mark))
}

fn Task.has_day_name(self, name: Str) -> Bool {
  @day_names is some(day) and (day.old_name == name or day.new_name == name)
}

pub fn Task.uses_name(self, name: Str) -> Bool { @has_day_name(name) or @fills_in(name) }

pub fn Task.spells_out(self, name: Str) -> Bool { @steps.any(step => spells_out(step, name)) }

fn Task.prints_name(self, name: Str) -> Bool { @fills_in(name) or @spells_out(name) }

// Returns whether its printed steps give its feature this name. An addition's placeholder for the
// target's name doesn't count.
pub fn Task.gives(self, name: Str) -> Bool {
  is_filled_in = @placeholder_names()?.new_name == name and @has_mark(placeholders.new_mark)
  is_spelled = @day_names?.new_name == name and @spells_out(name)
  match @purpose {
    :renames => is_filled_in or is_spelled
    :sets_up => is_spelled or (@is_unfolded and @fills_in(name))
    :removes | :mends(_) | :unmends(_) => false
  }
}

// Returns whether it renames its feature from this name, or removes it under this name.
pub fn Task.frees(self, name: Str, start: Version) -> Bool {
  if @is_rename() {
    return @day_names?.old_name == name
      or (@placeholder_names()?.old_name == name and @has_mark(placeholders.old_mark))
  }

  is_known = @is_unfolded or start.feature_called(name) == @feature
  @purpose is :removes and is_known and @uses_name(name)
}

// Returns whether it's a rename after which the other task would print a name that's out of date.
pub fn Task.outdates(self, other: Task) -> Bool {
  if not @is_rename() or @feature != other.feature { return false }
  Names { old_name, new_name } = @reader_names else panic("a feature has names")
  (old_name != new_name and other.prints_name(old_name))
    or (@day_names is some(day) and other.prints_name(day.old_name))
}

// Returns whether its steps can take the feature from any name to any other.
pub fn Task.can_move(self) -> Bool {
  @is_rename()
    and not @is_unfolded
    and @has_mark(placeholders.old_mark)
    and @has_mark(placeholders.new_mark)
}

// Returns whether it's a rename with a step that spells out both of its names.
pub fn Task.spells_out_rename(self) -> Bool {
  @is_rename()
    and @day_names is some(day)
    and @steps.any(step => spells_out(step, day.old_name) and spells_out(step, day.new_name))
}

// Returns whether the step has both placeholders, or spells out both of the reader's names.
pub fn Task.is_whole_rename(self, step: Str) -> Bool {
  Names { old_name, new_name } = @reader_names else return false
  is_spelled = old_name != new_name
    and [old_name, new_name].all(name => @has_day_name(name) and spells_out(step, name))
  has_marks = step.contains(placeholders.old_mark) and step.contains(placeholders.new_mark)
  @is_rename() and (is_spelled or has_marks)
}

// Returns whether it has a placeholder that stands for one of the reader's names.
pub fn Task.fills_in_reader_names(self) -> Bool {
  not @is_unfolded and @steps.any(step => placeholders.has_any(step))
}

// Returns the names that the task uses. One that its feature only has between the two versions
// counts just if it's printed.
pub fn Task.used_names(self) -> Set<Text> {
  Names { old_name, new_name } = @reader_names else return Set()
  var names = Set<Text>()
  if @day_names is some(day) {
    if @prints_name(day.old_name) { names.add(day.old_name) }
    if @is_rename() and @prints_name(day.new_name) { names.add(day.new_name) }
  }

  if @uses_name(old_name) { names.add(old_name) }
  if @uses_name(new_name) { names.add(new_name) }
  names
}

fn spells_out(step: Str, name: Str) -> Bool {
  if not step.contains(name) { return false }  // This is much quicker than the rest.

  text = placeholders.fill(" {step} ", Names.both(" "))
  parts = text.split_text(name)
  for at in 1..parts.size {
    if is_word_break(parts[at - 1].bytes.last()) and is_word_break(parts[at].get(0)) { return true }
  }

  false
}

expect spells_out(each("t", "to `t`.", "t.conf"), "t")
expect not spells_out(each("to it", "tt"), "t") and not spells_out(placeholders.new_mark, "new")

fn is_word_break(byte: u8?) -> Bool { byte is some(c) and not c.is_letter() and not c.is_digit() }
