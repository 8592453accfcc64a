#!/bin/sh
# An app proves this package's claims again for itself, and that can fail though the package's own
# proofs pass. So this adds the package to an app that says `must not panic`, and releases it.
set -e

package=$(cd "$(dirname "$0")/.." && pwd)
app=$(mktemp -d)
trap 'rm -rf "$app"' EXIT
cd "$app"

stet new . tool empty >/dev/null
stet add "$package" hiking/trails
cat >src/main.stet <<'END'
must not panic

import hiking/trails { Point }

fn main() -> u8 {
  walk = List.filled_by(3_000, step => Point { x: F64(step), y: F64(min(step, 1_000)) })
  indices = trails.kept_indices(walk, 1.0) catch _ { return 1 }
  points = trails.simplify(walk, 1.0) catch _ { return 1 }
  if indices == [0, 1_000, 2_999] and points.size == 3 { 0 } else { 1 }
}
END

stet release
out/main

# This one gives a step limit.
cat >src/main.stet <<'END'
must not panic

import hiking/trails { Point }

fn main() -> u8 {
  walk = List.filled_by(3_000, step => Point { x: F64(step), y: F64(min(step, 1_000)) })
  indices = trails.kept_indices(walk, 1.0, step_limit: 1_000) catch _ { return 1 }
  points = trails.simplify(walk, 1.0, step_limit: 1_000) catch _ { return 1 }
  if indices == [0, 1_000, 1_999, 2_999] and points.size == 4 { 0 } else { 1 }
}
END

stet release
out/main

# An app only proves what it calls, so this one calls just `fit`.
cat >src/main.stet <<'END'
must not panic

import hiking/trails { Point }

fn main() -> u8 {
  walk = List.filled_by(3_000, step => Point { x: F64(step), y: F64(min(step, 1_000)) })
  fit = trails.fit(walk, 1.0, marks: [2_000], budget: 100) catch _ { return 1 }
  if fit.indices == [0, 1_000, 2_000, 2_999] and fit.is_tolerance_met { 0 } else { 1 }
}
END

stet release
out/main
