#!/bin/sh
set -e

# Releases a program whose own claims rely on the package's, through every call that it offers. That
# repeats the proofs with no help from proofs/found/ or a cache, so it finds one that only just
# passes here. Run it from the package's folder after changing a claim or a proof.
package=$(pwd)
project=$(mktemp -d)
trap 'rm -rf "$project"' EXIT
cd "$project"

stet new . tool empty
stet add "$package" audio/pedalboard
cat > src/main.stet <<'END'
import audio/pedalboard { Board, Effect, Time }

fn misses_by(edit board: Board, effect: Effect, end: Time) -> Int? {
  claim never allocates
  claim never panics
  claim terminates

  if end < board.now { return none }
  board.set_budget(effect, 1) catch _ { return none }
  board.run_until(end, _ => 3, _ => {})
  missed = board.stats(effect)?.missed
  _ = board.remove(effect)
  missed
}

fn main() {
  var board = Board.new(8)
  fuzz = board.admit(2, 5)
  _ = board.admit(3, 5)
  Console.print("{misses_by(edit board, fuzz, 100) else -1} missed")
}
END
stet release --fresh
test "$(out/main)" = "20 missed"
