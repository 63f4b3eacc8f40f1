#!/bin/sh
# Uses the library as its callers do, from a project of their own. It runs in an empty folder.
set -eu

library=$(cd "$(dirname "$0")/.." && pwd)
stet new caller tool empty
cd caller
stet add "$library" lanes/bowling

cat > src/main.stet <<'END'
import lanes/bowling { Game }

fn main() { Console.print("{Game.of([10, 8, 1]).frames().size} frames") }
END
stet run > out
echo '2 frames' | diff - out
