#!/bin/sh
# Builds a history as long as a large project's: 500 main releases, a maintenance release for each,
# and 20,000 fragments. One feature is renamed in every main release.
set -eu

mkdir -p project/fragments
awk '
function fragment(name, text, path) {
  path = "project/fragments/" name ".md"
  print text > path
  close(path)
}

BEGIN {
  print "0.0"
  fragment("start", "adds: name0\nreleases: 0.0")
  for (n = 1; n <= 500; n++) {
    print n ".0 follows " (n - 1) ".0"
    print n ".1 follows " n ".0"
    main = "\nreleases: " n ".0"
    fragment("rename" n, "renames: name" (n - 1) " -> name" n main)
    fragment("hotfix" n, "fixes: hot" n "\nreleases: " n ".1")
    for (k = 1; k <= 19; k++) {
      backport = n > 1 ? ", " (n - 1) ".1" : ""
      fragment("add" n "-" k, "adds: feature" n "-" k main "\nstep: Set it up.\n\nSomething new.")
      fragment("fix" n "-" k, "fixes: bug" n "-" k "\nin: name" n main backport "\n\nIt works.")
    }
  }
}' > project/releases.txt

"$PROGRAM" build project --out site --guide 1.1 500.0

guide=site/500.0/from-1.1.md
test "$(grep -c '^## ' site/CHANGELOG.md)" = 1001
test "$(grep 'is now' $guide)" = '- `name1` is now `name500`'
test "$(grep -c '^- \*\*hot' $guide)" = 1
test "$(grep -c '^- \*\*bug' $guide)" = $((498 * 19))

# The next release takes 200 waiting fragments and one hotfix, and leaves the other hotfixes behind.
for n in $(seq 200); do printf 'adds: new%s\nreleases:\n' "$n" > "project/fragments/new$n.md"; done
"$PROGRAM" draft project 501.0 --follows 500.0 --also hotfix7 > drafted 2> warnings
"$PROGRAM" cut project 501.0 --follows 500.0 --also hotfix7 > printed 2> /dev/null
cmp drafted printed
test "$(grep -c '^- ' printed)" = 201
test "$(grep -c 'left behind: hotfix' warnings)" = 499
test "$(grep -l '501\.0' project/fragments/new* project/fragments/hotfix* | wc -l)" -eq 201

# Once the fixes are quiet, the guide counts those that it listed, and keeps the rest of its text.
(cd project/fragments && sed -i 's/^fixes: /quiet: yes\n&/' fix* hotfix*)
"$PROGRAM" guide project 1.1 500.0 > quiet
{ grep -v '^- \*\*bug' $guide; echo "- $((498 * 19)) minor fixes"; } | cmp - quiet
