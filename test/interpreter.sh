#!/bin/sh
# Runs a fifth of the benchmark, with real threads. The expected output came from the package before
# it was tuned, when it marked one object at a time on one thread.
set -e
stet build bench/interpreter.stet -o tmp/interpreter
tmp/interpreter 20000000 > tmp/interpreter.out
diff - tmp/interpreter.out <<'END'
allowance 0: 1198341 long-lived objects, 14 collections
  2109514248 bytes moved, checksum d71ba0390aee21df
  the last was Report { bytes_moved: 169655480, live_words: 21710007, reclaimed_words: 11844424, prefix_words: 503072, dead_words: 0, weak_refs_cleared: 0, notices_queued: 0 }
allowance 671088: 1198341 long-lived objects, 14 collections
  951820904 bytes moved, checksum 4fea91b81d4895df
  the last was Report { bytes_moved: 81227936, live_words: 21704926, reclaimed_words: 11715501, prefix_words: 11685439, dead_words: 134005, weak_refs_cleared: 0, notices_queued: 0 }
END
