// A project whose fragments are known to fit together in every release.
import ./project { FragmentId, Project, Sources }
import ./releases { ReleaseId }
import ./replay { State }
import ./scopes { Scopes, Search }

pub type History { pub readonly project: Project, pub readonly scopes: Scopes }

pub fn History.new(take project: Project) -> History {
  var search = Search.new()
  replay_all(project, (release, _, after) => search.look_in(project, release, after.version))
  found = search.finish(project)
  History { project, scopes: found }
}

pub fn History.of(sources: Sources) -> History {
  History.new(project.parse(sources.releases_text, sources.files))
}

pub fn History.state_at(self, release: ReleaseId) -> State {
  claim result.is_sound(@project)
  claim every id: FragmentId { result.has_applied(id) == @project.carries(release, id) }

  // It has nothing from a later release, or from another branch.
  claim every bug, fix in result.version.fixes {
    @project.carries(release, fix) and replay.is_fix_of(@project, fix, bug)
  }

  claim every feature, _ in result.version.names {
    @project.carries(release, feature) and replay.is_addition(@project, feature)
  }

  // Nothing goes missing, unless a fragment that it carries undoes or removes it.
  claim every id, fragment in @project.fragments {
    if fragment.change is :fixes(bug) and @project.upholds(release, id) {
      result.version.fixes.get(bug) == id
    }
  }

  claim every id, fragment in @project.fragments {
    if fragment.change is :adds(_) and @project.upholds(release, id) {
      result.version.names.has(id) or any removal, _ in result.outcomes {
        @project.carries(release, removal) and result.removes(@project, removal, id)
      }
    }
  }

  var state = State.new()
  lineage = @project.releases.lineage(release)
  for done, ancestor in lineage {
    invariant state.is_sound(@project)
    invariant every id: FragmentId {
      state.has_applied(id) == any earlier, listed in @project.listed {
        lineage[..done].has(earlier) and listed.has(id)
      }
    }

    state.advance(@project, ancestor) catch _ { panic("History.new replayed every release") }
  }

  prove every id: FragmentId {
    if @project.upholds(release, id) { state.is_on(id) }
  }

  prove every id, _ in state.outcomes { @project.carries(release, id) }
  prove every id, fragment in @project.fragments {
    if fragment.change is :adds(_) { replay.is_addition(@project, id) }
  }

  state
}

pub fn History.state_before(self, release: ReleaseId) -> State {
  claim if @project.releases.all[release].parent is some(parent) {
    identical(result, @state_at(parent))
  } else {
    result.version.names.is_empty() and result.version.fixes.is_empty()
  }

  @project.releases.all[release].parent.map(parent => @state_at(parent)) else State.new()
}

// Visits every release, in no set order, with the states before and after it.
pub fn History.each_release(self, visit: fn(ReleaseId, State, State)) {
  replay_all(@project, visit) catch _ { panic("History.new replayed every release") }
}

// States are large, so one is only kept while a release that follows it is still to be visited.
fn replay_all(project: Project, visit: fn(ReleaseId, State, State)) {
  var pending: List<(ReleaseId, Frozen<State>)> = [(0, Frozen.of(State.new()))]
  followers = project.releases.followers()
  while pending.pop() is some((release, before)) {
    var after: State = copy before
    after.advance(project, release)
    visit(release, before, after)

    frozen = Frozen.of(after)
    for follower in followers[release] { pending.push((follower, frozen)) }
  }
}
