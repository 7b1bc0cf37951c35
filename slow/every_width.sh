#!/bin/sh
# Runs test/whole_words.mjs at every pixel from 320 to 1,279 wide, which takes about six minutes.
cd "$(dirname "$0")/.." && stet build || exit
project=$PWD scratch=$(mktemp -d) status=0
trap 'rm -rf "$scratch"' EXIT

# Each run takes 40 widths, with a server and a folder of its own. Six go at a time.
for batch in 320 560 800 1040; do
  runs=
  for from in $(seq "$batch" 40 $((batch + 200))); do
    mkdir "$scratch/$from" && cd "$scratch/$from" || exit
    port=$((18000 + from))
    PROGRAM=$project/tmp/main PORT=$port URL=http://127.0.0.1:$port WIDTHS=$from-$((from + 39)) \
      node "$project/test/whole_words.mjs" &
    runs="$runs $!"
  done
  for run in $runs; do wait "$run" || status=1; done
done
exit $status
