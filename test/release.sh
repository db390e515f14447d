#!/bin/sh
# Adds the package to new projects, as README.md says, and releases them.
#
# A caller's release proves again those of our claims that it relies on, but not the others, and
# without proofs/found/. So it can fail where `stet prove` passes in this folder, and whether it
# does depends on the calls that it makes.
set -eu

package=$PWD
work=$(mktemp -d)
trap 'rm -rf "$work"' EXIT

start_project() {
  cd "$work"
  stet new "$1" "$2" empty
  cd "$1"
  stet add "$package" local/histories
}

start_project program tool

# README.md's later examples carry on from the end of the first one's main.
awk '/^```/ { inside = ($0 == "```stet"); next } inside && $0 != "}"' "$package/README.md" \
  > src/main.stet
echo "}" >> src/main.stet

stet build
stet release
tmp/main > built.txt
out/main > released.txt
grep -q "is new" released.txt
cmp built.txt released.txt

# Releases a program whose main has these lines.
release_calls() {
  printf '%s\n' 'import local/histories' 'import random' 'fn main() {' "$@" '}' > src/main.stet
  cat src/main.stet
  stet release
  out/main
}

model='  model = histories.Model(["a", "b"], [histories.Rate { from: "a", to: "b", per: 1h }])'
posterior="$model"'
  note = histories.Observation { at: Moment.epoch(), seen: :entered("b") }
  posterior = histories.Posterior(model, [note])'
history="$posterior"'
  var rng = random.new(1)
  history = posterior.draw(edit rng)'
sample="$posterior"'
  sample = histories.Sample(posterior, 10, 1)'

revise='  _ = sample.revise(note, 2)'
ranges='  _ = sample.ranges(50)'
ranges_for='  _ = sample.ranges_for("a", 50)'
reads='  _ = (history.stays, history.state_at(note.at), history.time_in("a"), history.visits_to("a"))'

# Each call in README.md's table, with only those that it needs, and then all of them together.
release_calls "$model"
release_calls "$posterior"
release_calls "$history"
release_calls "$history" "$reads"
release_calls "$sample"
release_calls "$sample" "$revise"
release_calls "$sample" "$ranges"
release_calls "$sample" "$ranges_for"
release_calls "$history" "$reads" '  sample = histories.Sample(posterior, 10, 1)' \
  "$revise" "$ranges" "$ranges_for"

start_project weighing package
cat > weighing.stet <<'END'
pub module

import local/histories { Model, Observation, Posterior }

pub fn are_possible(model: Model, observations: List<Observation>) -> Bool {
  _ = Posterior(model, observations) catch _ { return false }
  true
}
END
stet release
