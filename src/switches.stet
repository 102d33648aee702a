// Finds the changes that a move switches on or off. A guide's entries and steps both come from the
// fragments of these.
import ./backports { Backports }
import ./moves { Move }
import ./net { Difference }
import ./placeholders { Names }
import ./project { FragmentId }
import ./replay { Outcome }
import ./version { FeatureId }

// What a change or a difference is about. A change accounts for the difference with its subject.
pub type Subject = presence(FeatureId) | name(FeatureId) | bug(Text)

pub data Switch {
  change: FragmentId,
  outcome: Outcome,  // In the target.
  subject: Subject,
  feature: FeatureId?,  // For a fix, the one that it's in.
  was_seen: Bool,       // It had landed by the reader's version, or by their backport's original.
  has_own_steps: Bool,  // It's switched on, and the reader didn't take its steps with a backport.
}

// Returns the switches in the order in which they were last made.
pub fn of_move(move: Move) -> List<Switch> {
  backports = Backports.of(move)
  var found = List<Switch>()
  for change, outcome in move.target.outcomes {
    reader_has_it = if move.start.outcomes.get(change) is some(earlier) {
      earlier.is_in_effect and earlier.feature == outcome.feature
    } else {
      backports.stand_for(change)
    }

    if reader_has_it == outcome.is_in_effect { continue }
    found.push(Switch {
      change,
      outcome,
      subject: subject_of_change(move, change, outcome),
      feature: outcome.feature else move.scopes.get(change),
      was_seen: move.start.outcomes.has(change) or backports.come_after(change),
      has_own_steps: outcome.is_in_effect and not backports.gave_steps_of(change),
    })
  }

  found.sort_by(switch => switch.outcome.position)
  found
}

// Returns a rename's two names, in the direction in which the reader goes through it.
pub fn Switch.renaming(self, move: Move) -> Names? {
  :renames(from, to) = move.project.fragments[@change].change else return none
  (old_name, new_name) = if @outcome.is_in_effect { (from, to) } else { (to, from) }
  Names { old_name, new_name }
}

pub fn subject_of_change(move: Move, change: FragmentId, outcome: Outcome) -> Subject {
  match (move.project.fragments[change].change, outcome.feature) {
    (:adds(_) | :removes(_), some(feature)) => :presence(feature)
    (:renames(_, _), some(feature)) => :name(feature)
    (:fixes(bug), _) => :bug(bug)
    else => panic("every change but a fix has a feature")
  }
}

pub fn subject_of(difference: Difference) -> Subject {
  match difference {
    :added(feature, _) | :removed(feature, _) => :presence(feature)
    :renamed(feature, _, _) => :name(feature)
    :lost(bug) | :fixed(bug) => :bug(bug)
  }
}
