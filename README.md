# relnotes

`relnotes` writes release notes and upgrade guides in Markdown. You write a small note, called a
*fragment*, for each change, and you list which release follows which. It then works out what really
changes between any two versions. It folds a chain of renames into one, leaves out work that came
and went, warns of any fix that the reader would lose, and puts the steps that they must take first.

Which changes a guide lists is proved. Which steps it gives, and their order, is only tested, and
has some [limits](#limits). [The details](#whats-proved-and-whats-tested) are further down.

## A first guide

Run `stet build` in this folder, which makes the program as tmp/main. Then make a project with three
releases and four fragments. A feature is renamed twice, and a bug is fixed along the way:

```sh
mkdir -p tmp/first/fragments

cat > tmp/first/releases.txt <<'END'
1.0
1.1 follows 1.0
2.0 follows 1.1
END

cat > tmp/first/fragments/add-dump.md <<'END'
adds: dump
releases: 1.0
END

cat > tmp/first/fragments/rename-dump.md <<'END'
renames: dump -> save
releases: 1.1
step: In your scripts, change `{old-name}` to `{new-name}`.
END

cat > tmp/first/fragments/fix-last-row.md <<'END'
fixes: #12
in: save
releases: 1.1

`{new-name}` no longer drops the last row.
END

cat > tmp/first/fragments/rename-save.md <<'END'
renames: save -> export
releases: 2.0
step: In your scripts, change `{old-name}` to `{new-name}`.
END

tmp/main guide tmp/first 1.0 2.0
```

That prints the guide below. Someone who goes straight from 1.0 to 2.0 never meets the name `save`,
so they get one step and one rename.

```markdown
# Upgrading from 1.0 to 2.0

## Steps that you must take

1. In your scripts, change `dump` to `export`.

## Renamed

- `dump` is now `export`

## Fixed

- **#12**: `export` no longer drops the last row.
```

## The commands

Each command takes the project's folder. These use example/, a larger project with a maintenance
branch:

```sh
tmp/main check example              # look for mistakes
tmp/main notes example              # print the notes for every release
tmp/main notes example 2.0          # or for one
tmp/main guide example 1.0.1 2.0    # print a guide, which may cross branches or go backward
tmp/main build example --out tmp/site --guide 1.0.1 2.0 --guide 1.0 2.1
```

`build` writes `CHANGELOG.md`, `VERSION/notes.md` for each release, and `TO/from-FROM.md` for each
guide. If one of those files is a symbolic link, it names that file, writes nothing and exits
with 2. Two more commands, `draft` and `cut`, [make a release](#making-a-release).

The exit code is 1 for a mistake in the files, 2 for one on the command line, and 3 if a file can't
be read or written.

The guide from 1.0.1 crosses branches, so it warns of a fix that 2.0 lacks. It leaves out a fix that
1.0.1 already had, a feature that came and went, and a name that only 1.1 used:

```markdown
# Moving from 1.0.1 to 2.0

These versions are on different branches, which parted after 1.0.

## Steps that you must take

1. In your scripts, change `dump` to `export`.
2. Run `reindex` once.

## Warning: fixes that you lose

- **#31**: Entries dated February 29 can be opened.
  It came in 1.0.1, and never reached the version that you're moving to.

## Removed

- `ftp-sync`: It sent passwords in the clear.

## Renamed

- `dump` is now `export`

## Added

- `search`: Finds entries by their words.
```

## Writing fragments

`releases.txt` says which release follows which. Each one comes below the one that it follows.

    1.0
    1.1 follows 1.0
    1.0.1 follows 1.0  # A maintenance branch

Each `fragments/NAME.md` has some fields, and may go on with a blank line and a description.

    fixes: #12
    in: save
    releases: 1.1, 1.0.1

    `{new-name}` no longer drops the last row.

A fragment needs one of the first five fields, and `releases`.

| Field | Meaning |
|-|-|
| `adds: FEATURE` | A new feature. Add one that's older than your notes in the first release. |
| `fixes: BUG` | A fix. BUG is an issue number or a short title. A backport may have a fragment of its own, with the same BUG. |
| `renames: OLD -> NEW` | A feature's new name. |
| `removes: FEATURE` | The end of a feature. |
| `undoes: NAME` | Reverts that fragment. Undo the undo to bring the change back. |
| `releases: A, B` | The first release that carries it on each branch. Those that follow inherit it. Leave it empty until it's released. |
| `in: FEATURE` | For a fix, the feature that it mends, by its name in any of the fix's releases. The fix isn't announced if the target lacks that feature. |
| `quiet: yes` | For a fix, count it and don't announce it (see "Quiet fixes"). `quiet: no` is the same as leaving it out. |
| `step: TEXT` | Something that users must do. It may be repeated, and goes on over indented lines. |

In a step or a description, the *placeholders* `{old-name}` and `{new-name}` stand for what the
feature is called in the reader's starting and target versions. Use them in a rename's steps, so
that the steps of a chain of renames fold into one. The rest of your text is printed as you wrote
it. [Fine points](#fine-points) has the rules for code in it, and for names that you write out.

Within a release, fragments apply in the order of their file names, and one that doesn't fit yet
waits for the others. Where the order matters, as when one release undoes both a rename and the
feature itself, number the files.

## Making a release

While a change is unreleased, leave its `releases:` empty. `draft` shows what the next release would
say, and `cut` makes it.

    draft DIR VERSION --follows PARENT [--also NAME]... [--only NAME]... [--from FROM]
    cut DIR VERSION --follows PARENT [--also NAME]... [--only NAME]...

A release takes every *waiting* fragment, whose `releases:` is empty, and each that `--also` names.
With `--only` it takes the named ones instead. A named fragment may be released already, and NAME
may end in `.md`. A fragment that already lists VERSION is always taken, though the other commands
refuse it until the cut.

`cut` adds VERSION to those fragments, adds `VERSION follows PARENT` to releases.txt, and prints the
release's notes. Every other byte stays. `draft` prints the same notes, or with `--from` a guide,
and writes nothing.

**A main release.** In a copy of the example, two fragments are waiting, and a hotfix is only on the
maintenance branch. Read the notes that 2.2 would have:

```sh
cp -R example tmp/demo
printf 'adds: tags\nreleases:\n' > tmp/demo/fragments/add-tags.md
printf 'fixes: #41\nin: export\nreleases:\n' > tmp/demo/fragments/fix-accents.md
printf 'fixes: #40\nreleases: 1.0.1\n' > tmp/demo/fragments/fix-login.md
tmp/main draft tmp/demo 2.2 --follows 2.1
```

That also warns, on standard error:

    relnotes: left behind: fix-login fixes #40

Without `--only`, there's such a line for each fix that's in effect at the end of a branch, if the
new release carries no fix for its bug, not even an undone one. Once the hotfix is in the main
line's code, take it too. Read the guide for those on 1.0.1, and then cut:

```sh
tmp/main draft tmp/demo 2.2 --follows 2.1 --also fix-login --from 1.0.1
tmp/main cut tmp/demo 2.2 --follows 2.1 --also fix-login
```

The hotfix now has `releases: 1.0.1, 2.2`, and the other two have `releases: 2.2`.

**A backport.** `--only` takes just the fix, and would leave any waiting fragment alone:

```sh
tmp/main draft tmp/demo 1.0.2 --follows 1.0.1 --only fix-accents
tmp/main cut tmp/demo 1.0.2 --follows 1.0.1 --only fix-accents
```

**Refusals** write nothing. The exit code is 2 if VERSION exists or isn't a release's name, PARENT
or FROM isn't in releases.txt, NAME is no fragment, `--also` comes with `--only`, or there's nothing
to take. It's 1 if `check` would find a mistake in the files as cut, or if a released fix's `in:`
would come to mean another feature.

**If a cut is interrupted,** or a write fails (exit code 3), run the same command again. It writes
releases.txt last, and until then the other commands refuse the fragments that list VERSION. If it
says that VERSION is already in releases.txt, the cut had finished.

## Quiet fixes

Mark a fix that few people need to read about, such as a typo:

    fixes: #52
    quiet: yes
    releases: 1.1

Notes, the changelog and guides leave out its bullet, and their Fixed section ends with a count:

    - **#50**: Large files open again.
    - 2 minor fixes

Its steps are still given, and a reader who would lose it still gets the warning that names it.
It's the fragment that's quiet, so another one for the same bug is announced as usual. It's a
mistake to give a value other than `yes` or `no`, or to put `quiet:` in anything but a fix. An undo
can't have it, even if it undoes a fix.

If a quiet fix's last field is a step, it's a mistake for its description to start with an indented
line or a fence, since that code wouldn't be printed. To keep it in the step, take out the blank
line above it and indent it, or put it in an indented fence.

## Fine points

### Code in steps and descriptions

A step's later lines lose only the leading spaces and tabs that all of them share, character for
character, so code keeps its nesting. A blank line inside a step's fenced block belongs to the step.
So do blank lines between a step and an indented fence, if that step is the last field so far. Any
other blank line ends the fields.

    step: Run:
      ```sh
      app stop

      app migrate
      ```

A fence opens at a step's line that starts, after any indentation, with three or more backticks or
tildes (if backticks, with no other backtick on that line). It closes at a line that holds only that
character, at least as many times. It's a mistake if the file ends first, or an unindented line
that isn't blank comes.

A description's fences open and close in the same way, but only after at most three spaces, and
their lines need no indentation. It's a mistake to leave one open.

A description keeps its first line's indentation if that's four spaces or more, has a tab, or
comes before a fence. Such code stands apart from its label after a blank line. So does a
description that starts with a list, or with a heading (one to six `#`, and then a space).

### Names in steps

A step *spells out* a name if it has the name itself, and not a placeholder. If any rename in the
reader's chain has a step that spells out both of that rename's names, the chain *unfolds*: the
placeholders in each rename's steps stand for its own two names. The entry is still one rename.

Any other step may spell out a name that its feature has only between the reader's two versions, as
"Create x.conf" does if `x` is later renamed. The guide then gives the steps of each of that
feature's renames, as in an unfolded chain, even if the feature is new or removed. The
placeholders in its other steps stand for its name when each arose. The entries stay the same, and a
rename that was made and undone stays out.

A placeholder is a mistake in a fix with no `in:`, or in an undo that leads back to one.

### The order of the steps

Steps are in the order in which they arose. But if a name passes from one feature to another, a step
that uses it for the second waits, with that feature's later steps, for those that use it for the
first. If features trade names, one goes through a spare name: `x` to `t`, `y` to `x`, `t` to `y`.

Whatever the files' names, and however often a change lands, a fix's steps come after those that
add, or bring back, the feature that it's `in:`. They also come after the steps that undo the
reader's own fix for that bug.

A rename's step may give a name that another feature has in the reader's version, through a change
that the target doesn't carry. Unless a step for that feature frees it, the steps begin with one
like this for each such name, ordered as text:

    Stop using `export` as you do now: that name passes to another feature.

The same goes if a spelled-out step gives the reader's name for a feature that was removed and
brought back, and has another name in the target, and no step can free that name first.

### Backports

A backport may list both branches in one fragment, or have a fragment of its own.

If the target doesn't carry the fragment of the reader's fix, that backport's *original* is one of
the bug's fixes which the target carries and the reader's version doesn't: the last to land whose
steps print the same. The reader gets the steps and revert reasons of someone who has that original.

## Limits

### Steps that can lead a reader astray

`check` accepts these cases, and no guide warns of them.

- **A backport whose steps match no original.** If the main line undoes its fix and fixes the bug
  another way, the reader misses the undo's steps. If it keeps no fix, they get the steps of every
  undo. To avoid that, list both branches in one fragment, or give the backport the same steps.
- **A rename that's backported by its own fragment.** The reader can be asked for that rename's
  steps again. To avoid that, list both branches in one fragment.
- **A spelled-out name in between that another feature has in both versions.** If `t` is renamed or
  removed and comes back, it has no steps, so "`x` to `t`" and "`t` to `z`" hit it. To avoid that,
  use placeholders in all the steps of the feature that passes through `t`, or have it pass through
  a name that no other feature has.
- **A rename that makes room for another feature, and is then undone.** Say `x` is renamed to `t`,
  `y` goes through `x` to `z`, the first rename is undone, and `x` is renamed to `y`. The undone
  rename has no steps. So if both chains spell out their names, the reader is told "`y` to `x`"
  while they still have `x`. To avoid that, go back by a `renames:` fragment, and not by an undo.
- **A name that's borrowed while its feature is removed.** A reader who's told to stop using it has
  to move that feature to its new name themselves, since its own steps then find nothing. There's no
  "Stop using" at all if the target lacks that feature, or if it only got the name after the
  reader's version. To avoid both, use placeholders in those features' steps, or don't borrow the
  name.
- **A rename's step that spells out only one of its names.** It doesn't unfold its chain, so
  "Change `{old-name}` to `y`", and then a step with both placeholders, gives "`x` to `y`" and "`x`
  to `z`". To avoid that, use both placeholders in the step, or spell out both names.
- **A spelled-out step that's given under another name.** That happens if the name came from a
  rename that was undone, or if the change is undone and lands again after a rename. Use
  `{new-name}` if the step comes after the reader's renames of that feature, and `{old-name}` if it
  comes before them. Read the guides to see which it is. An undo that brings a rename back shouldn't
  repeat that rename's step, since the reader may get both.
- **A fix's step that uses a name too early.** "Set `{new-name}`.limit" comes before the rename if
  it arose first, and may then hit a feature that still has the name. `{old-name}` isn't safe
  either: if `w` becomes `x`, the fix lands, and `x` becomes `y`, a reader who has `w` gets "Move w
  to y" and then "Set w.limit". Spell out the name of the fix's day, as in "Set x.limit". If the
  fix's own release renames the feature, number the files, so that the fix comes while the feature
  has that name.
- **Moving across branches, or backward.** No steps are made up for it but "Stop using", and a
  downgrade doesn't say that its steps are incomplete. A spelled-out rename, or an addition's step,
  can hit a feature that the reader's branch gave that name. Use placeholders in renames, keep a
  name for one feature on all branches, and have readers go by the entries.
- **A name beside letters that aren't ASCII** counts as spelled out, as `r` does in "résumé", so a
  chain may not fold. Reword the step.

### Other limits

These can mislead you, or stop a command.

- **A fix that lands while its feature is removed** is in no release's notes, and nor are its steps.
  Release it with the feature's return, or later.
- **`cut` only warns of some work that's left behind.** It's silent about a hotfix if the main line
  undid its own fix for that bug, and about anything but a fix, such as a removal that was
  backported with `--only`. Read `draft --from` for each branch, and take what's missing with
  `--also`.
- **Merging a branch forward** applies its fragments by file name, and not in the order of its
  releases, so a rename can find the wrong feature, or the cut be refused. Number the files.
- **A fix's `in:` goes by the names that its release ends with.** If that release renames `x` and
  adds a new `x`, write the new name for a fix in the old feature. And listing a later release that
  only inherits the fix is refused if the name has changed hands by then, so leave that release out.
- **`fixes: #12, #13` is one bug,** which isn't `#12`. Give each bug its own fragment.
- **`undoes:` drops one `.md`.** To undo `fix-README.md.md`, write that whole file name.
- **Your Markdown is printed as written.** HTML in a BUG can hide the warnings after it, so put it
  in backticks. A description that's an indented list nests under its first item, so don't indent
  it. Two descriptions that share a link's label get the same address, so use inline links. A viewer
  may count a leading tab as too narrow for code, so use four spaces or a fence.
- **If releases.txt or a fragment is a link,** a cut can stop partway with exit code 3, and the
  other commands then refuse the project. Replace the link with its file, and run the cut again.
- **Memory** grows faster than the history. `check` takes 1.6 GB on 1,001 releases with 20,001
  fragments, and 13 GB on three times that. To use less, drop old releases from releases.txt, and
  list their fragments in the first one that's left. Folding in the oldest 800 brought that 1.6 GB
  down to 0.6 GB. There are then no notes for those releases, or guides from them.

## What's proved, and what's tested

A proof holds for every input, while a test only tries some. The proofs about documents start
from the files once they've been read, and end at a document's text. No proof rules out a crash.

**What a release has** (src/history.stet, src/replay.stet). A release *carries* a fragment that
lists it, or lists a release that leads to it. It's proved that:

- every fragment that the release carries has been applied, and no other;
- applying a fragment does just what src/meaning.stet says, and fails only if it doesn't fit;
- each of the release's fixes and features comes from a fragment that it carries;
- it has every fix and feature that it carries, except any that was undone or removed;
- what it undoes is out of effect in it, as long as it undoes no undo;
- no two of its features share a name.

That undone or removed work stays out of later releases until it's brought back, and that a feature
keeps its latest name, is only tested.

**A guide's list of changes** (src/promises.stet, src/guide.stet). Given what two versions have,
it's proved that the list:

- never announces a fix that the starting version had, and has a warning for each fix that's lost;
- has no entry for a feature that's in neither version;
- announces no fix `in` a feature that the target lacks;
- has one entry for a renamed feature, from its starting name to its final one;
- has every other added or removed feature and new fix, once, and nothing else;
- keeps a new fix quiet just if its fragment in the target is quiet, and never a warning.

**The text** (src/documents.stet, src/markdown.stet). For a guide, and for `notes DIR VERSION`, it's
proved that:

- the chosen steps come first, numbered and in order, then the warnings, and then the other
  sections;
- a step's later lines all get the same margin;
- each warning, and each other entry that isn't quiet, has one bullet that starts with its name;
- quiet fixes have just the last bullet in Fixed, which gives their number.

The rest of a bullet, such as its description, is only tested. So are the changelog and the notes
that `build` writes, though the same code lays them out.

**A draft or a cut** (src/cutting.stet, src/main.stet). It's proved that:

- the files that a cut works out keep every byte of yours, in order: text is only put in, at one
  place in a fragment, and at the end of releases.txt;
- `draft` never writes, and nor does a `cut` that's refused;
- of the fixes found at the ends of the branches, one is left behind just if the new release carries
  no fix for its bug, not even an undone one.

**These are also only tested:**

- reading the files, and printing or saving the text;
- the order in which one release's fragments apply, and what listing an inherited one does;
- that a contradiction in any release stops the command, and that sound files are accepted;
- which feature a fix is in;
- that a command uses the versions that it was given, and what the titles say;
- choosing and ordering the steps, a quiet fix's included, and filling in the placeholders;
- finding a backport's original, and the names that a reader has to stop using;
- that `build` refuses links, and spares the project's own files;
- which fragments a release takes, what's put in them and where, and which cuts are refused;
- finding the fixes at the ends of the branches, and printing the warnings in order;
- that a draft is what its cut gives, and that a cut leaves earlier notes and guides alone;
- saving a cut, and finishing one that was interrupted;
- keeping code as it was written, from the file to the document, and not crashing.

Each subject has its own file of tests, such as src/backports.tests or src/quiet.tests. These are
the ones that try random input or failures:

| Tests | What they do |
|-|-|
| src/documents.tests | Compare every document's bullets and steps with a model, on random branching histories. Check that making fixes quiet changes nothing but their bullets. |
| src/contradictions.tests | Draw fragments that may contradict each other, and compare the refusal, or what each release has, with a model. Each placeholder has to be filled in or refused. |
| src/steps/following.tests | Take a random upgrade's steps in order, while names pass between features, and while a removed feature's name is borrowed. Any kind of step may have placeholders or spell out its names. They leave out the limits above. |
| src/steps/choosing.tests, src/steps/clashes.tests | Try random moves in any direction. Across branches or backward, no test follows the steps. These only check that no step is lost, and that the right names are stopped. |
| src/steps/ordering.tests | Look in every guide for a fix that comes before its feature, or before the undo of the fix that it replaces, while random work is undone and lands again. |
| src/backports.tests | Compare a backport's guide with its original's, while a bug is fixed and unfixed at random. |
| src/passing.tests | Look for any step or description of work that came and went, in random upgrades. |
| src/pasting.tests | Look for random blocks of code in every kind of document, also below a quiet fix's step, and compare a heading's layout with a list's. |
| src/cutting.tests | Compare random cuts, their refusals and their warnings with a model that's edited by hand. Every earlier document has to stay the same. |
| src/main.tests, src/saving.tests, test/ | Run `build` on a failing disk, and with each of its files as a link. Stop `cut` by a kill, a power cut or a failing disk at each file operation, and run it beside other commands. Run this page's examples, and try `build`, `draft` and `cut` on 1,001 releases with 20,001 fragments, and `guide` once their fixes are quiet. |

## Finding your way in the code

src/main.stet is the only module that touches files. From there, a guide is made in this order:

1. src/project.stet reads the text of releases.txt and the fragments.
2. src/history.stet works out what each release has, and refuses contradictions.
3. src/guide.stet compares two releases, and writes the entries.
4. src/steps/pipeline.stet chooses and orders the steps. It shows each stage, and defines terms.
5. src/documents.stet and src/markdown.stet lay out the text.

NOTES.md has the rules that must always hold, and the smaller ones that this page leaves out.
