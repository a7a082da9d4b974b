#!/bin/sh
# README.md says that a program can prove that its calls of the package never panic. That proof is
# made afresh for the program's own types and functions, so this tries every call in a new project.
#
# Usage: test/importer.sh [ITEM_TYPE [BEFORE [IS_FAR]]]. slow/importers.sh tries other kinds.
set -eu

item=${1:-F64}
before=${2:-(a, b) => a < b}
is_far=${3:+, $3}
usual='UsualRange.between(Quantile.percent(25), Quantile.percent(75))'

package=$PWD
folder=$(mktemp -d)
trap 'rm -rf "$folder"' EXIT

cd "$folder"
stet new importer tool empty >/dev/null
cd importer
stet add "$package" local/rolling >/dev/null

cat >src/main.stet <<'END'
import local/rolling { Quantile, UsualRange, Window }

pub data Word { text: Str, line: Int }

pub fn less(a: F64, b: F64) -> Bool { a < b }

pub fn is_far(value: F64, low: F64, high: F64) -> Bool { value < low - 2.0 or value > high + 2.0 }
END

# Each call gets a function of its own, so that no proof leans on another. $3 ends its name.
add_call() {
  name=count_$1${3:-}
  cat >>src/main.stet <<END

fn $name(items: [$item?], window: Window) -> Int {
  claim never panics

  rolling.$1(items, window, $2).size
}
END
  calls="${calls:-}  _ = $name([], Window.trailing(3))
"
}

add_call medians "$before"
add_call quantile "Quantile.percent(95), $before"
add_call quantiles "[Quantile.percent(95)], $before"
add_call ranks "$before"
add_call flag_outliers "$usual, $before$is_far"
add_call replace_outliers "$usual, $before$is_far"
add_call replace_outliers "$usual, $before$is_far, longest_gap: 2" _filling
printf '\nfn main() {\n%s}\n' "$calls" >>src/main.stet
stet prove

# The other way to ask for it is one line for the whole program, which is proved differently.
program=$(grep -v 'claim never panics' src/main.stet)
printf 'must not panic\n\n%s\n' "$program" >src/main.stet
stet prove
