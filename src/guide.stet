// What to tell someone who moves from one version to another: the net change, in the words of the
// fragments that account for it. A release's notes are the guide from the release that it follows.
import ./history { History }
import ./net { Difference }
import ./placeholders { Names }
import ./project { FragmentId, Project }
import ./releases { ReleaseId }
import ./replay { Outcome, State }
import ./routes { Hop }
import ./scopes { Scopes }
import ./steps/schedule { Clash }
import ./steps/sequence { Request, Subject }
import ./steps/task { Purpose, Task }
import ./version { FeatureId, Version }

// A quiet entry is only counted, and has no bullet of its own.
pub data Entry { difference: Difference, paragraphs: List<Text>, is_quiet: Bool = false }
pub data Guide { steps: List<Text> = [], entries: List<Entry> }

pub spec fn Guide.lists(self, difference: Difference) -> Bool {
  any entry in @entries { entry.difference == difference }
}

// It lists every real difference, and nothing else.
pub spec fn Guide.is_exact(self, start: Version, target: Version, scopes: Scopes) -> Bool {
  every difference: Difference {
    @lists(difference) == net.is_real(difference, start, target, scopes)
  }
}

// It's a new fix, and the fragment that makes it in the target says `quiet: yes`.
pub spec fn is_quiet_fix(difference: Difference, project: Project, target: Version) -> Bool {
  difference is :fixed(bug)
    and target.fixes.get(bug) is some(fix)
    and project.fragments.get(fix) is some(fragment)
    and fragment.is_quiet
}

spec fn has_no_repeats(entries: [Entry]) -> Bool {
  every later in 0..entries.size {
    every earlier in 0..later { entries[earlier].difference != entries[later].difference }
  }
}

type Move {
  project: read Project,
  scopes: read Scopes,
  start: read State,
  target: read State,

  // For each bug that the reader has a backport for, its original in the target's history, if any.
  originals: Map<Text, FragmentId> = Map(),
}

// A change that the move switches on or off, with its outcome in the target.
type Switch { change: FragmentId, outcome: Outcome }

pub fn between(history: History, start: State, target: State) -> Guide {
  claim result.is_exact(start.version, target.version, history.scopes)
  claim has_no_repeats(result.entries)
  claim every entry in result.entries {
    entry.is_quiet == is_quiet_fix(entry.difference, history.project, target.version)
  }

  var move = Move { project: history.project, scopes: history.scopes, start, target }
  move.originals = move.find_originals()
  differences = net.between(start.version, target.version, history.scopes)
  switches = move.switches()
  Guide {
    steps: move.steps(differences, switches),
    entries: move.entries(differences, move.without_detours(switches)),
  }
}

// A backport with a fragment of its own doesn't name its original. That's taken to be the last fix
// for its bug that only the target carries, and whose steps print the same.
fn Move.find_originals(self) -> Map<Text, FragmentId> {
  var originals = Map<Text, FragmentId>()
  for change, outcome in @target.outcomes {
    if @start.outcomes.has(change) { continue }
    :fixes(bug) = @project.fragments[change].change else continue
    backport = @start.version.fixes.get(bug) else continue
    if @target.outcomes.has(backport) or @steps_of(backport) != @steps_of(change) { continue }

    // A bug has one fix at a time, so the last to be switched is also the last to have landed.
    edit last = originals.get_or_insert(bug, change)
    if outcome.position > @target.outcomes[last].position { last = change }
  }

  originals
}

// Returns the original of the reader's backport, if the change is a fix for the same bug.
fn Move.original_for(self, change: FragmentId) -> FragmentId? {
  :fixes(bug) = @project.fragments[change].change else return none
  @originals.get(bug)
}

// Returns the switches in the order in which they were last made.
fn Move.switches(self) -> List<Switch> {
  var switches = List<Switch>()
  for change, outcome in @target.outcomes {
    if outcome.is_in_effect != @start_has(change, outcome) {
      switches.push(Switch { change, outcome })
    }
  }

  switches.sorted_by(switch => switch.outcome.position)
}

// Drops renames that only led back to an earlier name, and links up the rest.
fn Move.without_detours(self, switches: [Switch], except: Set<FeatureId> = Set()) -> List<Switch> {
  var needed = switches.filter(switch => @hop(switch) is none)
  for subject, chain in @hops(switches) {
    keeps_detours = subject is :name(feature) and except.has(feature)
    needed += routes.link_up(chain, keeps_detours).map(hop => @switch_of(hop))
  }

  needed
}

fn Move.hops(self, switches: [Switch]) -> Map<Subject, List<Hop>> {
  var hops = Map<Subject, List<Hop>>()
  for switch in switches {
    if @hop(switch) is some(hop) { hops.get_or_insert(@subject(switch), []).push(hop) }
  }

  hops
}

fn Move.switch_of(self, hop: Hop) -> Switch {
  Switch { change: hop.rename, outcome: @target.outcomes[hop.rename] }
}

fn Move.hop(self, switch: Switch) -> Hop? {
  Switch { change, outcome } = switch
  :renames(old_name, new_name) = @project.fragments[change].change else return none
  (left, reached) = if outcome.is_in_effect { (old_name, new_name) } else { (new_name, old_name) }
  Hop { rename: change, left, reached }
}

fn Move.start_has(self, change: FragmentId, outcome: Outcome) -> Bool {
  if @start.outcomes.get(change) is some(earlier) {
    return earlier.is_in_effect and earlier.feature == outcome.feature
  }

  if @original_for(change) is some(original) { return change == original }

  // Those who lose a backport that matches no original get the undo of each fix. But if the
  // reader's own fix is in the target's history, any other one there just came and went.
  @project.fragments[change].change is :fixes(bug)
    and @start.version.fixes.get(bug) is some(own_fix)
    and not @target.outcomes.has(own_fix)
    and not @target.version.fixes.has(bug)
}

fn Move.subject(self, switch: Switch) -> Subject {
  match (@project.fragments[switch.change].change, switch.outcome.feature) {
    (:adds(_) | :removes(_), some(feature)) => :presence(feature)
    (:renames(_, _), some(feature)) => :name(feature)
    (:fixes(bug), _) => :bug(bug)
    else => panic("every change but a fix has a feature")
  }
}

fn subject_of(difference: Difference) -> Subject {
  match difference {
    :added(feature, _) | :removed(feature, _) => :presence(feature)
    :renamed(feature, _, _) => :name(feature)
    :lost(bug) | :fixed(bug) => :bug(bug)
  }
}

fn Move.steps(self, differences: Set<Difference>, switches: [Switch]) -> List<Text> {
  changed = Set.of(differences.map(difference => subject_of(difference)))
  needed = switches.filter(switch => @needs_steps(switch, changed))
  retraced = @retraced_features(needed)
  others =
    needed.filter(switch => not (@subject(switch) is :name(feature) and retraced.has(feature)))
  tasks = @plan(others, @whole_chains(switches, retraced))
  @stops(tasks) + schedule.folded_steps(tasks)
}

// Returns the features that the reader has to take through every rename, because some other step
// spells out a name that they only have between the two versions.
fn Move.retraced_features(self, needed: [Switch]) -> Set<FeatureId> {
  passing = @passing_names()
  var retraced = Set<FeatureId>()
  for switch in needed {
    feature = @feature_of(switch) else continue
    names = passing.get(feature) else continue
    if @hop(switch) is none
        and @requests(switch).any(request => names.any(name => request.task.spells_out(name))) {
      retraced.add(feature)
    }
  }

  retraced
}

// Returns the names that each feature has between the two versions, and in neither of them.
fn Move.passing_names(self) -> Map<FeatureId, Set<Text>> {
  var passing = Map<FeatureId, Set<Text>>()
  for change, outcome in @target.outcomes {
    :renames(from, to) = @project.fragments[change].change else continue
    if @start.outcomes.get(change) == outcome { continue }
    feature = outcome.feature else panic("a rename has a feature")
    for name in [from, to] {
      if @start.version.names.get(feature) != name and @target.version.names.get(feature) != name {
        passing.get_or_insert(feature, Set()).add(name)
      }
    }
  }

  passing
}

// Returns these features' renames, round trips included, each chain from its old name to its new.
fn Move.whole_chains(self, switches: [Switch], features: Set<FeatureId>) -> List<Switch> {
  var chains = List<Switch>()
  for subject, hops in @hops(switches) {
    :name(feature) = subject else panic("a rename changes a name")
    if not features.has(feature) { continue }
    last_name = @target.version.names.get(feature) else @target.version.final_names[feature]
    chains += routes.link_up_all(hops, last_name).map(hop => @switch_of(hop))
  }

  chains
}

// Returns the tasks in the order to do them in. A chain that spells out its names can't step aside
// to a spare one. So if it's in another feature's way, it takes the detours that once made room.
fn Move.plan(self, switches: [Switch], whole_chains: [Switch]) -> List<Task> {
  var detouring = Set<FeatureId>()
  loop {
    tasks = @tasks(@without_detours(switches, except: detouring), whole_chains)
    in_the_way = schedule.chains_in_the_way(tasks, @start.version)
    if in_the_way.is_empty() { return tasks }

    // Detours that didn't get their feature out of the way aren't worth taking.
    if in_the_way.all(feature => detouring.has(feature)) {
      worthwhile = detouring.difference(in_the_way)
      return @tasks(@without_detours(switches, except: worthwhile), whole_chains)
    }

    detouring.add_all(in_the_way)
  }
}

// The target's fragments can't be expected to free a name that only the reader's branch gave out,
// or one that was free while its feature was removed. So these are the only steps that a guide
// makes up.
fn Move.stops(self, tasks: [Task]) -> List<Text> {
  clashes = schedule.clashes(tasks, @start.version)
  if clashes.is_empty() { return [] }

  (uncarried, lent) = (@uncarried_names(), @lent_names())
  unfreed = clashes.filter(clash => {
    Clash { at, name, holder } = clash
    task = tasks[at]
    is_spelled = task.is_unfolded or task.spells_out(name)
    task.gives(name)
      and ((task.purpose is :renames and uncarried.get(holder) == name)
        or (is_spelled and lent.get(holder) == name))
  })

  names = Set.of(unfreed.map(clash => copy clash.name)).keys().sorted()
  names.map(name => "Stop using `{name}` as you do now: that name passes to another feature.")
}

// Returns the names that the reader's features have through a change that the target doesn't carry.
fn Move.uncarried_names(self) -> Map<FeatureId, Text> {
  var names = Map<FeatureId, Text>()
  past = @start.outcomes.map((change, outcome) => Switch { change, outcome })
  for _, switches in past.group_by(switch => @subject(switch)) {
    last = switches.max_by(switch => switch.outcome.position) else panic("no group is empty")
    feature = last.outcome.feature else continue
    name = @start.version.names.get(feature) else continue

    // On the target's branch, the same fragment may have found another feature.
    if not @target.carries(last.outcome.cause) or @target.outcomes[last.change].feature != feature {
      names[feature] = name
    }
  }

  names
}

// Returns the reader's names for features that were removed and brought back between the two
// versions, and have another name in the target.
fn Move.lent_names(self) -> Map<FeatureId, Text> {
  var names = Map<FeatureId, Text>()
  for change, outcome in @target.outcomes {
    was_removed = match @project.fragments[change].change {
      :removes(_) => true
      :adds(_) => outcome.position != outcome.first_position
      else => false
    }

    if not was_removed or @start.outcomes.get(change) == outcome { continue }
    feature = outcome.feature else panic("every change but a fix has a feature")
    name = @start.version.names.get(feature) else continue
    if @target.version.names.get(feature) is some(now) and now != name { names[feature] = name }
  }

  names
}

fn Move.tasks(self, switches: [Switch], whole_chains: [Switch]) -> List<Task> {
  retraced = Set.of(whole_chains.map(switch => switch.outcome.feature))
  tasks = sequence.tasks(@all_requests(switches + whole_chains), retraced)
  schedule.arrange(tasks, @start.version, @target.version)
}

fn Move.needs_steps(self, switch: Switch, changed: Set<Subject>) -> Bool {
  subject = @subject(switch)
  match subject {
    :presence(_) | :name(_) => changed.has(subject)

    // A bug that stays fixed may be fixed another way, and that can take steps of its own.
    :bug(_) => not net.is_moot(switch.change, @target.version, @scopes)
  }
}

// Returns the requests in the order in which they arose, except that a rename that landed early
// waits for the one that now leads to it.
fn Move.all_requests(self, switches: [Switch]) -> List<Request> {
  var requests = List<Request>(), renamed_at = Map<Subject, Size>()
  for switch in switches {
    var own = @requests(switch)
    subject = @subject(switch)
    if renamed_at.get(subject) is some(earliest) {
      for edit request in own { request.position = max(request.position, earliest) }
    }

    if subject is :name(_) { renamed_at[subject] = own[0].position }
    requests += own
  }

  requests.sorted_by(request => request.position)
}

fn Move.requests(self, switch: Switch) -> List<Request> {
  Switch { change, outcome } = switch
  var requests = List<Request>()
  if outcome.is_in_effect and not @came_with_backport(change) {
    // Later steps may rely on these, even if the change was undone for a while in between.
    (release, position) = if @start_saw(change) {
      (outcome.release, outcome.position)
    } else {
      (outcome.first_release, outcome.first_position)
    }

    requests.push(@request(switch, change, release, position))
  }

  if outcome.cause != change {
    requests.push(@request(switch, outcome.cause, outcome.release, outcome.position))
  }

  requests
}

// Returns whether the change had landed by the reader's version, or by their backport's original.
fn Move.start_saw(self, change: FragmentId) -> Bool {
  @start.outcomes.has(change)
    or (@original_for(change) is some(original)
      and @target.outcomes[change].first_position < @target.outcomes[original].position)
}

fn Move.request(
  self,
  switch: Switch,
  author: FragmentId,
  release: ReleaseId,
  position: Size,
) -> Request {
  feature = @feature_of(switch)
  task = Task {
    steps: @project.fragments[author].steps,
    change: switch.change,
    feature,
    names: @names(feature),
    own_names: @own_names(switch, author),
    purpose: @purpose(switch),
  }

  Request { subject: @subject(switch), release, position, task }
}

fn Move.purpose(self, switch: Switch) -> Purpose {
  match (@project.fragments[switch.change].change, switch.outcome.is_in_effect) {
    (:adds(_), true) | (:removes(_), false) => :sets_up
    (:adds(_), false) | (:removes(_), true) => :removes
    (:renames(_, _), _) => :renames
    (:fixes(bug), true) => :mends(bug)
    (:fixes(bug), false) => :unmends(bug)
    (:undoes(_), _) => panic("an undo isn't a change")
  }
}

// The names that a fragment adds or removes, or renames from and to.
fn Move.own_names(self, switch: Switch, author: FragmentId) -> List<Text> {
  if @hop(switch) is some(hop) { return [hop.left, hop.reached] }
  if @project.fragments[author].change is :adds(name) | :removes(name) { return [name] }

  // What's left is a fix, or an undo that removes the feature or brings it back.
  feature = switch.outcome.feature else return []
  [@target.version.final_names[feature]]
}

fn Move.steps_of(self, fix: FragmentId) -> List<Text> {
  @project.fragments[fix].steps.map(step => placeholders.fill(step, @names(@scopes.get(fix))))
}

// Returns whether the user has taken this fix's steps, for another fragment that fixes its bug, and
// isn't about to be told to reverse them.
fn Move.came_with_backport(self, change: FragmentId) -> Bool {
  :fixes(bug) = @project.fragments[change].change else return false
  backport = @start.version.fixes.get(bug) else return false
  if @target.outcomes.get(@originals.get(bug) else backport) is some(undone)
      and not @project.fragments[undone.cause].steps.is_empty() {
    return false
  }

  @steps_of(backport) == @steps_of(change)
}

fn Move.entries(self, differences: Set<Difference>, switches: [Switch]) -> List<Entry> {
  claim has_no_repeats(result)
  claim every difference: Difference {
    differences.has(difference) == any entry in result { entry.difference == difference }
  }

  claim every entry in result {
    entry.is_quiet == is_quiet_fix(entry.difference, @project, @target.version)
  }

  by_subject = switches.group_by(switch => @subject(switch))
  differences.keys().sorted_by(difference => @position(difference)).map(difference => Entry {
    difference,
    paragraphs: @explain(difference, by_subject.get(subject_of(difference)) else []),
    is_quiet: @is_quiet(difference),
  })
}

// Losing a fix is never quiet.
fn Move.is_quiet(self, difference: Difference) -> Bool {
  difference is :fixed(bug) and @project.fragments[@target.version.fixes[bug]].is_quiet
}

// Within a section, the oldest feature or fix comes first.
fn Move.position(self, difference: Difference) -> Size {
  match difference {
    :lost(bug) => @start.outcomes[@start.version.fixes[bug]].position
    :fixed(bug) => @target.outcomes[@target.version.fixes[bug]].position
    :removed(feature, _) => @start.outcomes[feature].position
    :added(feature, _) | :renamed(feature, _, _) => @target.outcomes[feature].position
  }
}

fn Move.explain(self, difference: Difference, switches: [Switch]) -> List<Text> {
  reasons = switches.flat_map(switch => @reasons(switch))
  paragraphs: List<Text> = match difference {
    :lost(bug) => {
      fix = @start.version.fixes[bug]
      description = @description(fix, @scopes.get(fix))
      [description] + if switches.is_empty() { [@not_carried(fix)] } else { reasons }
    }
    :removed(feature, _) => if switches.is_empty() { [@not_carried(feature)] } else { reasons }

    // The descriptions in a chain are about names that the reader never sees.
    :renamed(_, _, _) => if switches.size == 1 { reasons } else { [] }
    :added(feature, _) => {
      is_described = switches.any(switch => switch.change == feature)
      if is_described { reasons } else { [@description(feature, feature)] + reasons }
    }
    :fixed(_) => reasons
  }

  paragraphs.filter(text => not text.is_empty())
}

fn Move.feature_of(self, switch: Switch) -> FeatureId? {
  switch.outcome.feature else @scopes.get(switch.change)
}

// A feature that's in only one of the two versions has that name for both.
fn Move.names(self, subject: FeatureId?) -> Names? {
  feature = try subject
  (was, now) = (@start.version.names.get(feature), @target.version.names.get(feature))
  Names {
    old_name: was else now else "a former feature",
    new_name: now else was else "a former feature",
  }
}

fn Move.reasons(self, switch: Switch) -> List<Text> {
  Switch { change, outcome } = switch
  feature = @feature_of(switch)
  release = @project.releases.name(outcome.release)
  if not outcome.is_in_effect {
    verb = if @project.fragments[change].change is :removes(_) { "Restored" } else { "Reverted" }
    return ["{verb} in {release}.", @description(outcome.cause, feature)]
  }

  // That a change was undone and made again is only news to someone who saw it undone.
  if outcome.cause != change and @start.outcomes.has(change) {
    return [@description(change, feature), @description(outcome.cause, feature)]
  }

  [@description(change, feature)]
}

fn Move.not_carried(self, change: FragmentId) -> Text {
  release = @project.releases.name(@start.outcomes[change].release)
  "It came in {release}, and never reached the version that you're moving to."
}

fn Move.description(self, fragment: FragmentId, feature: FeatureId?) -> Text {
  placeholders.fill(@project.fragments[fragment].description, @names(feature))
}
