#!/bin/sh
# Tests the output and exit codes of the built program, $PROGRAM. It runs in an empty folder.
set -eu

# Runs a command, saves what it prints in the files out and err, and checks its exit code.
expect_exit() {
  expected_code=$1
  shift
  code=0
  "$@" > out 2> err || code=$?
  if [ "$code" != "$expected_code" ]; then
    echo "$*: expected exit code $expected_code, but got $code: $(cat err)"
    exit 1
  fi
}

expect_text() {
  grep -qF -- "$2" "$1" || { echo "expected '$2' in $1, but got: $(cat "$1")"; exit 1; }
}

root=$(dirname "$0")/..
expect_exit 0 "$PROGRAM" check "$root/example"

# Prints README.md's nth block in this language.
readme_block() {
  awk -v fence='```'"$1" -v n="$2" '
    $0 == "```" { is_inside = 0 }
    is_inside { print }
    $0 == fence && ++count == n { is_inside = 1 }' "$root/README.md"
}

# The guide that README.md shows for example/ is the one that's printed, and the one that's built.
readme_block markdown 2 > expected
expect_exit 0 "$PROGRAM" guide "$root/example" 1.0.1 2.0
diff expected out
expect_exit 0 "$PROGRAM" build "$root/example" --out docs/site --guide 1.0.1 2.0
diff expected docs/site/2.0/from-1.0.1.md

# README.md's commands do what it says.
mkdir tmp
cp -R "$root/example" example
ln -s "$PROGRAM" tmp/main
readme_block sh 1 > first
expect_exit 0 sh -e first
readme_block markdown 1 | diff - out
sed -n '/^```sh$/,/^```$/p' "$root/README.md" | grep -v '^```' > walkthrough
expect_exit 0 sh -e walkthrough
sed -n 's/^    \(relnotes: left behind\)/\1/p' "$root/README.md" | diff - err
expect_text tmp/demo/fragments/fix-login.md 'releases: 1.0.1, 2.2'
expect_text tmp/demo/fragments/fix-accents.md 'releases: 2.2, 1.0.2'
expect_text tmp/demo/fragments/add-tags.md 'releases: 2.2'

expect_exit 3 "$PROGRAM" check missing
expect_text err 'no such file or folder'

expect_exit 0 "$PROGRAM" --help
expect_text out usage

# A release's folder is named after it, and mustn't turn out to be the folder of fragments.
cp -R "$root/example" named
echo 'fragments follows 2.1' >> named/releases.txt
printf 'adds: notes\nreleases: 1.0\n' > named/fragments/notes.md
expect_exit 2 "$PROGRAM" build named --out named
expect_text named/fragments/notes.md 'adds: notes'

# Makes a project with a file of its own, and the folder for this path of a build.
fresh_project() {
  rm -rf linked before
  cp -R "$root/example" linked
  mkdir -p "linked/$(dirname "$1")"
  echo mine > linked/mine
}

# Expects a build to be refused because of this path, and to write nothing.
expect_refusal() {
  cp -RP linked before
  expect_exit 2 "$PROGRAM" build linked --out linked --guide 1.0.1 2.0
  expect_text err "linked/$1"
  diff -r --no-dereference before linked
  test "$(cat outside)" = mine
}

echo mine > outside
for path in $(cd docs/site && ls -d *.md */*); do
  # No file is written through a link, wherever that leads.
  up=$(echo "$path" | sed 's|[^/]*$||; s|.*/|../|')
  for target in releases.txt fragments/add-dump.md fragments mine missing ../outside "$path"; do
    fresh_project "$path"
    ln -s "$up$target" "linked/$path"
    expect_refusal "$path"
  done

  # Nor may it be the file that releases.txt leads to.
  fresh_project "$path"
  mv linked/releases.txt "linked/$path"
  ln -s "$path" linked/releases.txt
  expect_refusal "$path"
done

# Nor may a release's folder lead among the fragments.
for path in $(cd docs/site && ls -d */); do
  fresh_project CHANGELOG.md
  ln -s fragments "linked/${path%/}"
  expect_refusal "$path"
done

# The folder to build in may be a link that leaves the project, but the project's own files may not.
mkdir elsewhere
cp -R "$root/example" outward
ln -s ../elsewhere outward/site
expect_exit 0 "$PROGRAM" build outward --out outward/site
for name in releases.txt fragments; do
  mv "outward/$name" elsewhere
  ln -s "../elsewhere/$name" outward
  expect_exit 3 "$PROGRAM" check outward
  expect_exit 3 "$PROGRAM" cut outward 1.0.2 --follows 1.0.1 --only add-search
  rm "outward/$name"
  mv "elsewhere/$name" outward
done

if [ -w /dev/full ]; then
  for command in 'check "$1"' 'notes "$1"' 'guide "$1" 1.0 2.0'; do
    expect_exit 3 sh -c "\"\$0\" $command > /dev/full" "$PROGRAM" "$root/example"
  done
fi
