// The command line. Only this module touches files, and the others work on text.
import cli
import file_changes { Snapshot }
import file_details
import io
import system
import ./cutting { LeftBehind, Request }
import ./documents
import ./fragments
import ./history { History }
import ./problems { BadRequest, Invalid }
import ./project { SourceFile, Sources }
import ./releases { ReleaseId }

// Builds release notes and upgrade guides from DIR/releases.txt and DIR/fragments/*.md.
type Command =
  | notes(dir: cli.File, version: Text?)        // print the notes of one release, or of all
  | guide(dir: cli.File, from: Text, to: Text)  // print the guide between two versions
  | build(dir: cli.File, Build)                 // write all the notes, and any guides, to a folder
  | check(dir: cli.File)                        // look for mistakes in the files
  | draft(dir: cli.File, version: Text, Draft)  // print the notes that a new release would have
  | cut(dir: cli.File, version: Text, Cut)      // add it to the files, and print its notes

data Build {
  out: cli.File,               // the folder to write to
  guides: List<(Text, Text)>,  // a guide to write as well
}

data Draft {
  follows: Text,     // the release before it
  also: List<Text>,  // a fragment to take besides the waiting ones
  only: List<Text>,  // a fragment to take instead of them
  from: Text?,       // print the guide from this version, and not the notes
}

data Cut {
  follows: Text,     // the release before it
  also: List<Text>,  // a fragment to take besides the waiting ones
  only: List<Text>,  // a fragment to take instead of them
}

Command is cli.Cli
Build is cli.Cli { out as "--out OUT", guides as "--guide FROM TO" }

Draft is cli.Cli {
  follows as "--follows PARENT", also as "--also NAME", only as "--only NAME", from as "--from FROM"
}

Cut is cli.Cli {
  follows as "--follows PARENT", also as "--also NAME", only as "--only NAME"
}

// The limits name these two places, so the runtime would trust a link that a clone planted at one.
fn check_links(dir: Path) {
  places: List<Path> = ["{dir}/{releases.file}", "{dir}/{fragments.folder}"]
  for place in places {
    if not io.is_within(place, dir) { fail io.error(place, :denied) }
  }
}

// A cut writes releases.txt last, and it's read first. So if it lists a release, the fragments do.
fn read_sources(dir: Path) -> Sources {
  check_links(dir)
  releases_text = io.read_text("{dir}/{releases.file}")
  folder: Path = "{dir}/{fragments.folder}"
  names = io.list_names(folder).filter(name => not name.starts_with("."))
  files = names.map(name => SourceFile { name, text: io.read_text("{folder}/{name}") })
  Sources { releases_text, files }
}

fn load(dir: Path) -> History { History.of(read_sources(dir)) }

fn find_release(history: History, name: Str) -> ReleaseId {
  history.project.releases.find_requested(name)
}

fn notes(history: History, version: Text?) -> Text {
  name = version else return documents.all_notes(history).changelog
  documents.release_notes(history, find_release(history, name))
}

fn guide(history: History, from: Str, to: Str) -> Text {
  documents.upgrade_guide(history, find_release(history, from), find_release(history, to))
}

type Output { path: Path, text: Text }

fn outputs(history: History, out: Path, requests: [(Text, Text)]) -> List<Output> {
  var files = requests.map(((from, to)) => Output {
    path: "{out}/{to}/from-{from}.md",
    text: guide(history, from, to),
  })

  all_notes = documents.all_notes(history)
  for id, release in history.project.releases.all {
    files.push(Output { path: "{out}/{release.name}/notes.md", text: all_notes.by_release[id] })
  }

  files.push(Output { path: "{out}/CHANGELOG.md", text: all_notes.changelog })
  files
}

// A save follows a link, and the project's own files may be links too.
fn check_output(dir: Path, path: Path) {
  if file_details.metadata(path, follow: false)?.kind == :link {
    fail BadRequest { message: "{path} is a link, so it can't be written" }
  }

  if io.is_within(path, "{dir}/{fragments.folder}") {
    fail BadRequest { message: "{path} would be in the folder of fragments" }
  }

  if io.is_within("{dir}/{releases.file}", path) {
    fail BadRequest { message: "{path} would replace {releases.file}" }
  }
}

fn build(dir: Path, out: Path, requests: [(Text, Text)]) {
  history = load(dir)
  if io.is_within(out, "{dir}/{fragments.folder}") {
    fail BadRequest { message: "--out can't be in the folder of fragments" }
  }

  // Everything is worked out first, so that a mistake leaves the folder as it was.
  files = outputs(history, out, requests)
  for file in files { check_output(dir, file.path) }

  for release in history.project.releases.all { io.make_folders("{out}/{release.name}") }
  for file in files { io.save(file.path, file.text) }
}

fn check(dir: Path) {
  loaded = load(dir).project
  release_count = loaded.releases.all.size.with_noun("release", "releases")
  fragment_count = loaded.fragments.size.with_noun("fragment", "fragments")
  print("No mistakes in {release_count} and {fragment_count}.\n")
}

fn draft(dir: Path, version: Str, options: Draft) {
  claim never uses files except [files.read]

  Draft { follows, also, only, from } = options
  planned = cutting.plan(read_sources(dir), Request { version, parent: follows, also, only, from })
  history = planned.history
  warn(planned.left_behind)
  print(if from is some(start) { guide(history, start, version) } else { notes(history, version) })
}

fn cut(dir: Path, version: Str, options: Cut) {
  // A cut that's refused writes nothing, and one that isn't saved prints no notes.
  claim never uses files except [files.read, io.lock, save_cut]
  claim before save_cut(_, _, _) { cutting.plan returned _ }
  claim before print(_) { save_cut returned _ }

  Cut { follows, also, only } = options
  lock = io.lock("{dir}/{fragments.folder}/")
  before = read_sources(dir)
  planned = cutting.plan(before, Request { version, parent: follows, also, only })
  text = notes(planned.history, version)
  save_cut(dir, before, planned.sources)
  _ = take lock

  warn(planned.left_behind)
  print(text)
}

// The line in releases.txt is what makes the release. Until it's there, the other commands refuse a
// fragment that lists the release, and the same cut takes that fragment again.
fn save_cut(dir: Path, before: Sources, after: Sources) {
  folder: Path = "{dir}/{fragments.folder}"
  for id, file in after.files {
    old_text = before.files[id].text
    if file.text != old_text { rewrite("{folder}/{file.name}", old_text, file.text) }
  }

  // An earlier run may have been killed after it replaced a fragment, but before that was durable.
  io.sync(folder)
  rewrite("{dir}/{releases.file}", before.releases_text, after.releases_text)
}

// Fails if someone has edited the file since it was read.
fn rewrite(path: Path, old_text: Str, new_text: Str) {
  Snapshot { bytes: copy old_text.bytes }.replace_if_unchanged(path, new_text)
}

fn warn(left_behind: [LeftBehind]) {
  for fix in left_behind { _ = report(0, "left behind: {fix.fragment} fixes {fix.bug}") }
}

fn print(text: Str) { io.with_stdout(add => add(text)) }

fn report(exit_code: u8, message: Str) -> u8 {
  io.report(exit_code, "relnotes: {system.unquoted_line(message)}")
}

fn run(command: Command) {
  match command {
    :notes(dir, version) => print(notes(load(dir.path()), version))
    :guide(dir, from, to) => print(guide(load(dir.path()), from, to))
    :build(dir, options) => build(dir.path(), options.out.path(), options.guides)
    :check(dir) => check(dir.path())
    :draft(dir, version, options) => draft(dir.path(), version, options)
    :cut(dir, version, options) => cut(dir.path(), version, options)
  }
}

fn main() -> u8 {
  command = cli.read<Command>("relnotes") catch e { return cli.report(e) }
  run(command) catch failure {
    match failure {
      Invalid(invalid) => {
        for problem in invalid.problems { _ = report(1, problem.describe()) }
        return 1
      }
      BadRequest(request) => return report(2, request.message)
      io.Error(error) => return report(3, "{error.unquoted()}")
    }
  }

  0
}
