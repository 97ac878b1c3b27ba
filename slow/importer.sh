#!/bin/sh
# Adds the package to a strict program that records a type of its own. Such a program proves the
# package's guards and loops again, and can reject some that pass here.
# It's too slow for the gate, so run it from the project's top before you finish a change.
set -eu

package=$PWD
work=$(mktemp -d)
trap 'rm -rf "$work"' EXIT

stet new "$work/recorder" tool empty
cd "$work/recorder"
stet add "$package" logs/capture

cat > src/main.stet <<'END'
must only panic explicitly
must terminate

import logs/capture { Capture, Limits }

data Sample { volts: F64, tags: List<Text> }

fn main() {
  var log = Capture<Sample>.new(Limits { budget: 9, head: 1, tail: 2, before: 1, after: 1 })
  for step in 0..1000 {
    log.append(Sample { volts: 1.5, tags: [] }, 1, if step >= 500 { 9 } else { none }, kind: 7)
  }

  in_range = log.pieces_in(400, 501).size
  Console.print("{log.pieces().size} pieces, {in_range} in range, {log.held_flags().size} flag")
}
END

stet prove --thorough
test "$(stet run)" = "5 pieces, 2 in range, 1 flag"
