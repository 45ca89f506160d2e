#!/bin/sh
# Runs the built program, $PROGRAM, with the real Python, on real files in an empty folder.
set -eu

mkdir net
printf 'id,name,neighborhood\no,Odeon,CBD\ng,Gĩthũrai,\n' > net/stages.csv
printf 'route,stages\n45,o g\n' > net/routes.csv
printf 'nickname,stage\nTao,o\n' > net/nicknames.csv

cat > expected <<'END'
Odeon (CBD) to Gĩthũrai, direct
  Take the 45 towards Gĩthũrai: Odeon (CBD) to Gĩthũrai, 1 stop
END
"$PROGRAM" net 'ＴＡＯ → githurrai' > out
diff expected out

code=0
echo 'githurai to tao' | "$PROGRAM" net > out || code=$?
test "$code" = 1
test "$(cat out)" = 'No listed routes go from Gĩthũrai to Odeon (CBD).'

if test -w /dev/full; then
  code=0
  "$PROGRAM" net 'tao to githurai' > /dev/full 2> err || code=$?
  test "$code" = 101
fi
