#!/bin/sh
# Tries the built program, $PROGRAM, in an empty folder.
set -eu

test "$("$PROGRAM" hash foobar)" = "bf9cf968  foobar"

# A pattern of 10^15 names is finished within the default budget, and about 230,000 accidents don't
# crowd out the real name.
group='{000..999}'
pattern="id_$group$group$group$group$group.bin"
target=$("$PROGRAM" hash id_314159265358979.bin | cut -c1-8)
"$PROGRAM" find "$target" --pattern "$pattern" --top 1000000 > out
grep -qF '. id_314159265358979.bin' out
grep -q '^patterns: 1 finished, 0 unfinished' out

# The same budget isn't enough with a sixteenth of the table. So if the list fills, it's abandoned.
"$PROGRAM" find "$target" --pattern "$pattern" --table-mib 1 --top 1000000 > out
grep -q '^patterns: 0 finished, 1 unfinished' out
"$PROGRAM" find "$target" --pattern "$pattern" --table-mib 1 > out
grep -q '^patterns: 0 finished, 0 unfinished' out

# A manifest that's short enough for a name has 340 words. It doesn't spoil the others.
{ yes '"a/b",' | head -n 170 | tr -d '\n'; printf '\nui/icon_1.png\n'; } > names
"$PROGRAM" find "$("$PROGRAM" hash ui/icon_2.png | cut -c1-8)" --names names > out
grep -qF '1. ui/icon_2.png' out

# A longer one is refused, wherever the cores cut up the file. A later bad line isn't reported.
{ seq 300000; yes '"ui/ok.png",' | head -n 300000 | tr -d '\n'; printf '\na\tb\n'; } > names
status=0
"$PROGRAM" find 0x1 --names names > out 2> errors || status=$?
test "$status" = 2
test ! -s out
grep -qF 'names, line 300001: a name must be at most 1,024 bytes' errors

# Three hashes in that pattern of 10^15 names take many tables, one after another.
"$PROGRAM" find 792fb870 54aa9b8d 838ff264 --pattern "$pattern" > out
diff - out <<END
792fb870: 3 candidates, and a higher --top may list more
  1. id_163358000005519.bin
     fits $pattern  (1.0e15 names)
     doubtful: 2.3e5 accidental matches expected up to this pattern
  2. id_574672000013326.bin
     fits $pattern  (1.0e15 names)
     doubtful: 2.3e5 accidental matches expected up to this pattern
  3. id_208074000013874.bin
     fits $pattern  (1.0e15 names)
     doubtful: 2.3e5 accidental matches expected up to this pattern

54aa9b8d: 3 candidates, and a higher --top may list more
  1. id_924774000000033.bin
     fits $pattern  (1.0e15 names)
     doubtful: 2.3e5 accidental matches expected up to this pattern
  2. id_587538000001419.bin
     fits $pattern  (1.0e15 names)
     doubtful: 2.3e5 accidental matches expected up to this pattern
  3. id_524686000001960.bin
     fits $pattern  (1.0e15 names)
     doubtful: 2.3e5 accidental matches expected up to this pattern

838ff264: 3 candidates, and a higher --top may list more
  1. id_735050000001971.bin
     fits $pattern  (1.0e15 names)
     doubtful: 2.3e5 accidental matches expected up to this pattern
  2. id_738794000004154.bin
     fits $pattern  (1.0e15 names)
     doubtful: 2.3e5 accidental matches expected up to this pattern
  3. id_589434000006081.bin
     fits $pattern  (1.0e15 names)
     doubtful: 2.3e5 accidental matches expected up to this pattern

patterns: 1 finished, 0 unfinished, in 3,714,399,000 steps
END
