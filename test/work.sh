#!/bin/sh
# Measures all the work that each call does in the scenes of tests/long_lists.tests, and not just
# its comparisons. Stet counts that work, so it's the same on any machine.
#
# With windows of up to 20,000 readings, a call may take at most twice the work that it does with a
# window of 10.
set -eu

# A unit is roughly a nanosecond. A window of 10 takes from 600 to 1,000 of them for each item.
most_for_short=$((1500 * 20000))

work_of() {
  stet eval tests/long_lists.tests --cost --json "$1" \
    | sed -n 's/.*"ending":"finished","work":\([0-9]*\).*/\1/p'
}

for call in medians quantile quantiles ranks flag_outliers replace_outliers; do
  limit=$most_for_short
  for scene in short long growing steady gaps bursts; do
    work=$(work_of "count_comparisons(:$call, :$scene)")
    if [ -z "$work" ] || [ "$work" -gt "$limit" ]; then
      echo "$call, $scene: it may take $limit units of work, but ${work:+took }${work:-never finished}"
      exit 1
    fi

    if [ $scene = short ]; then limit=$((2 * work)); fi
  done
done

# A gap isn't measured afresh for each item, so ten times as long is ten times the work.
short=$(work_of 'count_filled(10_000, 10_000)')
long=$(work_of 'count_filled(100_000, 100_000)')
if [ -z "$short" ] || [ -z "$long" ] || [ "$long" -gt $((short * 11)) ]; then
  echo "filling a gap of 10,000 took '$short' units of work, and one of 100,000 took '$long'"
  exit 1
fi
