#!/bin/sh
# Runs the built program, $PROGRAM, on an everyday job and on the largest numbers that it takes.
set -eu

# expect EXIT_CODE TEXT OPTIONS...
expect() {
  expected_code=$1
  expected_text=$2
  shift 2
  code=0
  timeout 20 "$PROGRAM" "$@" > out 2>&1 || code=$?
  if [ "$code" != "$expected_code" ] || ! grep -qF -- "$expected_text" out; then
    echo "$*: expected exit code $expected_code and '$expected_text', but got $code: $(cat out)"
    exit 1
  fi
}

expect 0 'usage: portrait-crop' --help

set -- --image 3000x4000 --head 1000x1400+1000+900 --eyes 1500,1550 --ratio 35:45 \
  --head-height 70%-80% --eye-line 50%-70%
expect 0 1554x1998+723+751 "$@"

if [ -w /dev/full ]; then
  code=0
  "$PROGRAM" "$@" > /dev/full 2> out || code=$?
  [ "$code" = 3 ] || { echo "lost output gave exit code $code"; exit 1; }
fi

most=1000000000000000000
half=500000000000000000
set -- --head "2x2+$half+$half" --eyes "$half,$half" --ratio 1:1 --head-height 0-1
expect 0 "${most}x$most+0+0" --image "${most}x$most" "$@" --eye-line 0-1
expect 2 '--image must be' --image "${most}x1000000000000000001" "$@" --eye-line 0-1

# Only one height has a whole pixel for this eye line, so trying each in turn would take years.
height=679891637638612258
eye_line=420196140727489673/$height
expect 0 "${height}x$height+" --image "${most}x$most" "$@" --eye-line "$eye_line"
expect 1 'eye line:' --image "$((height - 1))x$most" "$@" --eye-line "$eye_line"

# Only a crop of 10^36 pixels a side gives this head its height, so the image is in the way.
expect 1 'inside the image:' --image "${most}x$most" --head "${most}x$most+0+0" \
  --eyes "$half,$half" --ratio 1:1 --head-height "1/$most" --eye-line 0-1

# The eyes are on the crown, so these two ranges agree at that same height, and at no other.
headroom=$((height - ${eye_line%/*}))/$height
set -- "$@" --eye-line "$eye_line" --headroom "$headroom"
expect 0 "${height}x$height+" --image "${most}x$most" "$@"
expect 1 'headroom:' --image "$((height - 1))x$most" "$@"

# With the eyes 1 px below the crown, these two only agree at a height of 10^17 px.
height=100000000000000000
set -- --head "2x2+$half+$half" --eyes "$half,$((half + 1))" --print 999999x999999in \
  --head-height 0in-999999in --eye-line 0.5 --headroom 0.49999999999999999 --min-dpi 999999
expect 0 "${height}x$height+" --image "${most}x$most" "$@"
expect 1 'headroom:' --image "$((height - 1))x$most" "$@"

# The finest margin narrows these two ranges to those same two values.
set -- --head "2x2+$half+$half" --eyes "$half,$((half + 1))" --print 999999x999999in \
  --head-height 0in-999999in --eye-line 0.499999999999999999-0.500000000000000001 \
  --headroom 0.499999999999999989-0.499999999999999991 --min-dpi 999999
expect 0 "${height}x$height+" --image "${most}x$most" "$@" --margin "1/$most"
expect 1 'margin:' --image "$((height - 1))x$most" "$@" --margin "1/$most"
expect 2 '--margin needs a denominator' --image "${most}x$most" "$@" --margin "1/$((most - 1))"

# The finest margin is one pixel of the largest crop, so a head on the top edge gets a warning.
set -- --image "${most}x$most" --eyes "$half,1" --ratio 1:1 --head-height 0-1 --margin "1/$most"
expect 0 "headroom:    0 of $most px" "$@" --head "2x2+$half+0"

# The largest crop on the smallest print.
expect 0 'resolution:  25400000000000000000000000 dpi' --image "${most}x$most" \
  --head "2x2+$half+$half" --eyes "$half,$half" --print .000001x.000001mm --head-height 0-.000001mm
