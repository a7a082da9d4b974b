#!/bin/sh
# README.md says that a program can prove that its calls of the package never panic. That proof is
# made afresh for the program's own types and functions, so this tries it in a new project.
set -eu

package=$PWD
folder=$(mktemp -d)
trap 'rm -rf "$folder"' EXIT

cd "$folder"
stet new importer tool empty >/dev/null
cd importer
stet add "$package" local/rolling >/dev/null

cat >src/main.stet <<'END'
import local/rolling { Quantile, UsualRange, Window }

fn clean(readings: [F64?], window: Window) -> List<F64?> {
  claim never panics

  usual = UsualRange.between(Quantile.percent(25), Quantile.percent(75))
  rolling.replace_outliers(readings, window, usual, (a, b) => a < b)
}

fn main() { _ = clean([1.0], Window.trailing(3)) }
END

stet prove
