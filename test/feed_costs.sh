#!/bin/sh
# Measures the work and the memory of the feeds in tests/long_feeds.tests. Stet counts both, so
# they're the same on any machine. A unit of work is roughly a nanosecond, without optimizing.
set -eu

# Sets $work and $bytes, for a line that has to give the result $2.
measure() {
  line=$1
  json=$(stet eval tests/long_feeds.tests --cost --json --for 5m "($line) == $2")
  if ! echo "$json" | grep -q '"results":\["true"\]'; then
    echo "$line didn't give $2: $json"
    exit 1
  fi

  work=$(echo "$json" | sed 's/.*"work":\([0-9]*\).*/\1/')
  bytes=$(echo "$json" | sed 's/.*"peak_bytes":\([0-9]*\).*/\1/')
}

at_most() {
  if [ "$1" -gt "$2" ]; then
    echo "$line took $1 $3, but may only take $2"
    exit 1
  fi
}

# Squaring the window's length doubles its logarithm, and so about doubles the work.
for call in medians quantile quantiles ranks flag_outliers replace_outliers; do
  for signal in random rising falling steady; do
    measure "run(:$call, :$signal, 100, 20_000)" 20_000
    short=$work
    measure "run(:$call, :$signal, 10_000, 20_000)" 20_000
    at_most "$work" $((short * 5 / 2)) 'units of work'
  done
done

# Running for longer takes no more memory.
takes_no_more() {
  measure "$1" "$2"
  first=$bytes
  measure "$3" "$4"
  at_most "$bytes" "$first" bytes
}

takes_no_more 'run(:replace_outliers, :random, 100, 2000)' 2000 \
  'run(:replace_outliers, :random, 100, 50_000)' 50_000
takes_no_more 'run_by_time(2000)' 1949 'run_by_time(50_000)' 49_949

# A window of 100,001 takes a million readings, and then a million missing items.
takes_no_more 'keeps_its_median(100_001, 1_000_000, 0, 949_999)' true \
  'keeps_its_median(100_001, 1_000_000, 1_000_000, 949_999)' true
at_most "$work" 10000000000 'units of work'

# The same window takes a million readings after 50,000 NaNs have got through.
takes_no_more 'recovers_from_nans(50_000, 200_000)' true 'recovers_from_nans(50_000, 1_000_000)' true
at_most "$work" 10000000000 'units of work'

# A feed doesn't hold on to the room that a gap's positions took while they waited.
measure 'outlast_gaps(1)' 5000
first=$bytes
measure 'outlast_gaps(20)' 100_000
at_most "$bytes" $((first + 20 * 1000)) bytes

# An outage stops waiting once it's longer than the limit, and takes no more memory from then on.
takes_no_more 'count_filled(2000, 1000)' 0 'count_filled(200_000, 1000)' 0

# A gap that waits isn't measured afresh for each item, so ten times as long is ten times the work.
measure 'count_filled(10_000, 10_000)' 10_000
short=$work
measure 'count_filled(100_000, 100_000)' 100_000
at_most "$work" $((short * 11)) 'units of work'
