#!/bin/sh
# A copy of a million words is right, and is no slower than one that's made by hand.
set -e
stet build bench/million_words.stet -o tmp/million_words
tmp/million_words > tmp/million_words.out
diff - tmp/million_words.out <<'END'
a copy of 2000000 words at 1000001
16000000 bytes moved, 2000001 words live
0 cleared
END
