// Which release follows which. The file has a line for each: "1.0" for the first, and then lines
// such as "1.1 follows 1.0". Where two releases follow the same one, the history branches.
import ./problems { BadRequest, Invalid, Problem }
import ./text_file

pub const file = "releases.txt"
pub const name_rule = "a release's name is a letter or digit, and then those or . - _ +"

pub type ReleaseId = Size  // A position in `Releases.all`.
pub data Release { name: Text, parent: ReleaseId? }

pub type Releases { pub readonly all: List<Release> = [], ids: Map<Text, ReleaseId> = Map() }
  // A release comes after the one that it follows, so no release is its own ancestor.
  claim every id, release in @all {
    if release.parent is some(parent) { parent < id }
  }
  claim every id, release in @all { @ids.get(release.name) == id }
  claim every name, id in @ids { @all.get(id) is some(release) and release.name == name }

type BadLine { message: Text }

pub fn parse(text: Str) -> Releases {
  var releases = Releases {}
  for index, line in text_file.lines(text) {
    words = line.cut('#').0.words().list()
    if words.is_empty() { continue }

    // Later lines depend on this one, so only the first mistake is worth reporting.
    releases.add_line(words) catch e {
      fail Invalid { problems: [Problem { file, line: index + 1, message: e.message }] }
    }
  }

  if releases.all.is_empty() {
    fail Invalid { problems: [Problem { file, message: "it lists no releases" }] }
  }

  releases
}

fn Releases.add_line(edit self, words: [Str]) {
  match words {
    [name] if @all.is_empty() => @add(name, none)
    [name] => fail BadLine { message: "say which release {name} follows" }
    [name, "follows", earlier] => {
      parent = @find(earlier)
        else fail BadLine { message: "{earlier} isn't listed above this line" }
      @add(name, parent)
    }
    else => fail BadLine { message: "expected a line such as \"1.1 follows 1.0\"" }
  }
}

fn Releases.add(edit self, name: Str, parent: ReleaseId?) {
  require if parent is some(id) { id < @all.size }

  if not is_name(name) { fail BadLine { message: name_rule } }
  if @ids.has(name) { fail BadLine { message: "{name} is listed twice" } }
  @ids[name] = @all.size
  @all.push(Release { name, parent })
}

// A name has to be safe as the name of a folder, and in a list with commas.
pub fn is_name(name: Str) -> Bool {
  first = name.get(0) else return false
  (first.is_letter() or first.is_digit())
    and name.bytes.all(c => c.is_letter() or c.is_digit() or c is '.' | '-' | '_' | '+')
}

pub fn Releases.find(self, name: Str) -> ReleaseId? {
  claim every id, release in @all { (result == id) == (release.name == name) }

  @ids.get(name)
}

// Finds a release that the command line names.
pub fn Releases.find_requested(self, name: Str) -> ReleaseId {
  @find(name) else fail BadRequest { message: "{name} isn't in {file}" }
}

pub fn Releases.name(self, id: ReleaseId) -> Str { @all[id].name }

// `later` is `earlier`, or follows it, directly or through others.
pub spec fn Releases.leads_to(self, earlier: ReleaseId, later: ReleaseId) -> Bool {
  decreases later

  earlier == later or (@all.get(later)?.parent is some(parent) and @leads_to(earlier, parent))
}

// Returns the releases that lead to this one, from the first release to this one itself.
pub fn Releases.lineage(self, id: ReleaseId) -> List<ReleaseId> {
  claim every other: ReleaseId { result.has(other) == @leads_to(other, id) }
  claim every at in 1..result.size { @all.get(result[at])?.parent == result[at - 1] }

  var lineage: List<ReleaseId> = [id], oldest = id
  while @all[oldest].parent is some(parent) {
    invariant lineage.last() == oldest
    invariant every other: ReleaseId {
      @leads_to(other, id) == (lineage.has(other) or @leads_to(other, oldest))
    }

    invariant every at in 1..lineage.size { @all.get(lineage[at - 1])?.parent == lineage[at] }

    lineage.push(parent)
    oldest = parent
  }

  lineage.reversed()
}

// Returns, for each release, the ones that directly follow it.
pub fn Releases.followers(self) -> List<List<ReleaseId>> {
  var followers = List.filled(@all.size, List<ReleaseId>())
  for id, release in @all {
    if release.parent is some(parent) { followers[parent].push(id) }
  }

  followers
}

// Returns the latest release that's in the lineage of both.
pub fn Releases.common_ancestor(self, first: ReleaseId, second: ReleaseId) -> ReleaseId {
  shared = Set.of(@lineage(first)).intersection(Set.of(@lineage(second)))
  shared.keys().max() else panic("every lineage starts at the first release")
}
