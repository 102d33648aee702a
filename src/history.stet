// A project whose fragments are known to fit together in every release.
import ./project { Project }
import ./releases { ReleaseId }
import ./replay { State }
import ./scopes { Scopes, Search }

pub type History { pub readonly project: Project, pub readonly scopes: Scopes }

pub fn History.new(take project: Project) -> History {
  var search = Search.new()
  replay_all(project, (release, _, after) => search.look_in(project, release, after.version))
  found = search.finish(project)
  History { project, scopes: found }
}

pub fn History.state_at(self, release: ReleaseId) -> State {
  var state = State.new()
  for ancestor in @project.releases.lineage(release) {
    state.advance(@project, ancestor) catch _ { panic("History.new replayed every release") }
  }

  state
}

pub fn History.state_before(self, release: ReleaseId) -> State {
  @project.releases.all[release].parent.map(parent => @state_at(parent)) else State.new()
}

// Visits every release, in no set order, with the states before and after it.
pub fn History.each_release(self, visit: fn(ReleaseId, State, State)) {
  replay_all(@project, visit) catch _ { panic("History.new replayed every release") }
}

// States are large, so one is only kept while a release that follows it is still to be visited.
fn replay_all(project: Project, visit: fn(ReleaseId, State, State)) {
  var pending: List<(ReleaseId, Frozen<State>)> = [(0, Frozen.of(State.new()))]
  followers = project.releases.followers()
  while pending.pop() is some((release, before)) {
    var after: State = copy before
    after.advance(project, release)
    visit(release, before, after)

    frozen = Frozen.of(after)
    for follower in followers[release] { pending.push((follower, frozen)) }
  }
}
