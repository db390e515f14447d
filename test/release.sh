#!/bin/sh
# Adds the package to new projects, as README.md says, and releases them.
#
# A caller's release proves again those of our claims that it relies on, but not the others, and
# without proofs/found/. So it can fail where `stet prove` passes in this folder, and whether it
# does depends on the calls that it makes.
set -eu

package=$PWD
work=$(mktemp -d)
trap 'rm -rf "$work"' EXIT

start_project() {
  cd "$work"
  stet new "$1" "$2" empty
  cd "$1"
  stet add "$package" local/histories
}

start_project program tool

# Prints README.md's blocks in a language, if their numbers are among those given.
blocks() {
  awk -v fence='```'"$1" -v wanted="$2" '
    /^```/ { inside = ($0 == fence && index(wanted, ++number)); next }
    inside' "$package/README.md"
}

# Puts some of README.md's examples together, where the later ones go at the end of the first one's
# main. They have to build with no warning, and print what README.md shows.
check_examples() {
  { blocks stet "$1" | grep -v '^}$'; echo "}"; } > src/main.stet
  blocks text "$1" > shown.txt
  stet build > build.log 2>&1 || { cat build.log; exit 1; }
  if grep -i warning build.log; then exit 1; fi
  tmp/main | diff shown.txt -
}

for examples in 1 12 13 123; do check_examples "$examples"; done
stet release
out/main | diff shown.txt -

# Releases a program whose main has these lines.
release_calls() {
  printf '%s\n' 'import local/histories' 'import random' 'fn main() {' "$@" '}' > src/main.stet
  cat src/main.stet
  stet release
  out/main
}

model='  model = histories.Model(["a", "b"], [histories.Rate { from: "a", to: "b", per: 1h }])'
posterior="$model"'
  note = histories.Observation { at: Moment.epoch(), seen: :entered("b") }
  posterior = histories.Posterior(model, [note])'
history="$posterior"'
  var rng = random.new(1)
  history = posterior.draw(edit rng)'
sample="$posterior"'
  sample = histories.Sample(posterior, 10, 1)'

revise='  _ = sample.revise(note, 2)'
ranges='  _ = sample.ranges(50)'
ranges_for='  _ = sample.ranges_for("a", 50)'
reads='  _ = (history.stays, history.state_at(note.at), history.time_in("a"), history.visits_to("a"))
  _ = (history.start(), history.end(), history.stays[0].length())'
permits='  _ = model.permits("a", "b")'
period='  _ = (posterior.start(), posterior.end())'

# Each call in README.md's table, with only those that it needs, and then all of them together.
release_calls "$model"
release_calls "$model" "$permits"
release_calls "$posterior"
release_calls "$posterior" "$period"
release_calls "$history"
release_calls "$history" "$reads"
release_calls "$sample"
release_calls "$sample" "$revise"
release_calls "$sample" "$ranges"
release_calls "$sample" "$ranges_for"
release_calls "$history" "$reads" '  sample = histories.Sample(posterior, 10, 1)' \
  "$revise" "$ranges" "$ranges_for" "$permits" "$period"

start_project weighing package
cat > weighing.stet <<'END'
pub module

import local/histories { Model, Observation, Posterior }

pub fn are_possible(model: Model, observations: List<Observation>) -> Bool {
  _ = Posterior(model, observations) catch _ { return false }
  true
}
END
stet release
