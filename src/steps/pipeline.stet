// The whole way from a move's switches to the steps in its guide. Start here to read this folder.
//
// - A *task* holds the steps that one fragment asks for.
// - The *reader's names* for a feature are those in their two versions. A task's *names of the day*
//   are those that the feature had when its change was made.
// - A step *spells out* a name if it has the name itself, and not a placeholder for it.
// - A task's placeholders usually stand for the reader's names. So the renames in a chain print the
//   same step, and *fold* into one. In an *unfolded* task they stand for the names of the day.
// - A feature is *retraced* if a step that isn't a rename's spells out a name that it only has in
//   between. The reader has to pass through that name, so they get all of its renames, and all of
//   its tasks are unfolded. If it's a rename that spells out its names, just the chain's are.
//
// In the folder above, switches.stet says what a switch is, and chains.stet a chain and a round
// trip.
import ../moves { Move }
import ../net { Difference }
import ../switches { Switch }
import ../version { FeatureId }
import ./choosing { Choice }
import ./clashes
import ./folding
import ./schedule
import ./sequence
import ./task { Task }

pub fn steps(move: Move, differences: Set<Difference>, switched: [Switch]) -> List<Text> {
  tasks = plan(move, choosing.choose(move, differences, switched))
  clashes.stop_steps(move, tasks) + folding.printed_steps(tasks)
}

// Returns the tasks in the order to do them in. The order is settled by these stages alone.
fn ordered_tasks(move: Move, choice: Choice, making_room: Set<FeatureId>) -> List<Task> {
  // Each task comes where it arose, or after one that it depends on.
  var tasks = sequence.in_order(choice.tasks(move, making_room))

  // What each one prints is decided next, since that says which names it uses.
  folding.unfold_chains(edit tasks)
  folding.unfold_features(edit tasks, choice.retraced)
  distinct = folding.without_repeats(tasks)

  // Last, each one waits until those names are free.
  schedule.arrange(distinct, move.start.version, move.target.version)
}

// An unfolded chain can't move aside to a spare name. So if it ends up in another feature's way,
// the stages are run again with the round trips by which it once made room.
fn plan(move: Move, choice: Choice) -> List<Task> {
  var making_room = Set<FeatureId>()
  loop {
    tasks = ordered_tasks(move, choice, making_room)

    // A retraced feature has no more round trips to take.
    in_the_way = clashes.unfolded_in_the_way(tasks, move.start.version).difference(choice.retraced)
    if in_the_way.is_empty() { return tasks }

    // Round trips that didn't get their feature out of the way aren't worth taking.
    if making_room.has_all(in_the_way) {
      return ordered_tasks(move, choice, making_room.difference(in_the_way))
    }

    making_room.add_all(in_the_way)
  }
}
