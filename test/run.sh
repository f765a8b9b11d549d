#!/bin/sh
# Tries the built program, $PROGRAM, in an empty folder.
set -eu

test "$("$PROGRAM" hash foobar)" = "bf9cf968  foobar"

# A pattern of 10^15 names is finished within the default budget, and about 230,000 accidents don't
# crowd out the real name.
group='{000..999}'
pattern="id_$group$group$group$group$group.bin"
target=$("$PROGRAM" hash id_314159265358979.bin | cut -c1-8)
"$PROGRAM" find "$target" --pattern "$pattern" --top 1000000 > out
grep -qF '. id_314159265358979.bin' out
grep -q '^patterns: 1 finished, 0 unfinished' out

# The same budget isn't enough with a sixteenth of the table.
"$PROGRAM" find "$target" --pattern "$pattern" --table-mib 1 > out
grep -q '^patterns: 0 finished, 1 unfinished' out

# A manifest that's short enough for a name has 340 words. It doesn't spoil the others.
{ yes '"a/b",' | head -n 170 | tr -d '\n'; printf '\nui/icon_1.png\n'; } > names
"$PROGRAM" find "$("$PROGRAM" hash ui/icon_2.png | cut -c1-8)" --names names > out
grep -qF '1. ui/icon_2.png' out

# A longer one is refused, wherever the cores cut up the file. A later bad line isn't reported.
{ seq 300000; yes '"ui/ok.png",' | head -n 300000 | tr -d '\n'; printf '\na\tb\n'; } > names
status=0
"$PROGRAM" find 0x1 --names names > out 2> errors || status=$?
test "$status" = 2
test ! -s out
grep -qF 'names, line 300001: a name must be at most 1,024 bytes' errors
