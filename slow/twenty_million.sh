#!/bin/sh
# PROGRAM=tmp/main slow/twenty_million.sh
#
# Plans a regional survey of 20 million shelters, at the extremes of the walk and the capacity, with
# and without a grid. Each plan has to take less than a minute, count everyone and keep to the walk.
# Making the survey takes a few minutes.
set -eu

survey=$(mktemp)
trap 'rm -f "$survey" "$survey.stops"' EXIT
python3 "$(dirname "$0")/../test/make_survey.py" 20000000 > "$survey"
for radius in 10 30; do
  for walk in 0.001 500 1000000000; do
    for capacity in 1 9 250 1000000000; do
      for grid in "" " --grid 100"; do
        options="-r $radius --water --household 4 --walk $walk --capacity $capacity$grid"
        start=$(date +%s)
        timeout 60 "$PROGRAM" $options "$survey" > "$survey.stops"
        echo "$options: $(($(date +%s) - start)) s"
        awk -F, -v walk="$walk" '
          NR > 1 { s += $6; p += $7; far += ($8 > walk) }
          END { exit !(s == 2e7 && p == 8e7 && far == 0) }' "$survey.stops"
      done
    done
  done
done
