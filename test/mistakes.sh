#!/bin/sh
# README.md says that these mistakes in the calling code panic, which a test in Stet can't expect.
# Each is tried with the last value that's allowed, and then with the first that isn't.
set -eu

# `each` hides the value from the compiler, which would otherwise refuse the call.
prints() {
  if ! stet eval rolling.stet --json "n = each($2..=$2); $1" | grep -q "$3"; then
    echo "with n = $2, $1 didn't print $3"
    exit 1
  fi
}

check() {
  prints "$1" "$2" '"ending":"finished"'
  prints "$1" "$3" 'PANIC'
}

job='Job.medians(sorted.lt<Int>)'
usual='UsualRange.between(Quantile.percent(25), Quantile.percent(75))'

check 'Window.trailing(n)' 1 0
check 'Window.centered(n)' 1 0
check 'Window.trailing(3).needing(n)' 1 0
check 'Window.trailing_time([], n * 1us)' 1 0
check 'Window.centered_time([], n * 1us)' 0 -1
check "Feed.trailing(n, $job)" 1 0
check "Feed.centered(n, $job)" 1 0
check "Feed.trailing(3, $job, needing: n)" 1 0
check "TimedFeed.trailing(n * 1us, $job)" 1 0
check "TimedFeed.centered(n * 1us, $job)" 0 -1
check "replace_outliers([some(1)], Window.trailing(3), $usual, sorted.lt<Int>, longest_gap: n)" 0 -1
check "Job.replace_outliers($usual, sorted.lt<Int>, longest_gap: n)" 0 -1
check 'Quantile.percent(n)' 0 -1
check 'Quantile.percent(n)' 100 101
check 'Quantile.ratio(n, 3)' 0 -1
check 'Quantile.ratio(n, 3)' 3 4
check 'Quantile.ratio(0, n)' 1 0
check 'UsualRange.between(Quantile.percent(n), Quantile.ratio(1, 4))' 25 26
