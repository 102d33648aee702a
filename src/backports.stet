// A backport with a fragment of its own doesn't name its original. That's taken to be the last fix
// for its bug that only the target carries, and whose steps print the same. The reader is then
// treated as someone who has that original.
import ./moves { Move }
import ./placeholders
import ./project { FragmentId }

// The originals are by bug.
pub type Backports { move: read Move, originals: Map<Text, FragmentId> }

pub fn Backports.of(move: Move) -> Backports {
  Move { project, start, target, .. } = move
  var originals = Map<Text, FragmentId>()
  for change, outcome in target.outcomes {
    if start.outcomes.has(change) { continue }
    :fixes(bug) = project.fragments[change].change else continue
    backport = start.version.fixes.get(bug) else continue
    if target.outcomes.has(backport) or not have_same_steps(move, backport, change) { continue }

    // A bug has one fix at a time, so the last to be switched is also the last to have landed.
    edit last = originals.get_or_insert(bug, change)
    if outcome.position > target.outcomes[last].position { last = change }
  }

  Backports { move, originals }
}

// Returns whether the reader counts as having a change that their version doesn't carry.
pub fn Backports.stand_for(self, change: FragmentId) -> Bool {
  Move { project, start, target, .. } = @move
  :fixes(bug) = project.fragments[change].change else return false
  if @originals.get(bug) is some(original) { return change == original }

  // Those who lose a backport that matches no original get the undo of each fix. But if the
  // reader's own fix is in the target's history, any other one there just came and went.
  start.version.fixes.get(bug) is some(own_fix)
    and not target.outcomes.has(own_fix)
    and not target.version.fixes.has(bug)
}

// Returns whether the change is a fix that had landed before its bug's original was last switched.
pub fn Backports.come_after(self, change: FragmentId) -> Bool {
  Move { project, target, .. } = @move
  project.fragments[change].change is :fixes(bug)
    and @originals.get(bug) is some(original)
    and target.outcomes[change].first_position < target.outcomes[original].position
}

// Returns whether the reader has taken this fix's steps, for another fragment that fixes its bug,
// and isn't about to be told to reverse them.
pub fn Backports.gave_steps_of(self, change: FragmentId) -> Bool {
  Move { project, start, target, .. } = @move
  :fixes(bug) = project.fragments[change].change else return false
  backport = start.version.fixes.get(bug) else return false
  if target.outcomes.get(@originals.get(bug) else backport) is some(undone)
      and not project.fragments[undone.cause].steps.is_empty() {
    return false
  }

  have_same_steps(@move, backport, change)
}

fn have_same_steps(move: Move, fix: FragmentId, other: FragmentId) -> Bool {
  printed_steps(move, fix) == printed_steps(move, other)
}

fn printed_steps(move: Move, fix: FragmentId) -> List<Text> {
  names = move.names(move.scopes.get(fix))
  move.project.fragments[fix].steps.map(step => placeholders.fill(step, names))
}
