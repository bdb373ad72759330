#!/bin/sh
# A `proved require` on a `pub fn` makes every caller's release prove the package's claims again,
# even if the module is private. This is a quick check for that, and slow/release.sh is the full one.
exec awk '
  /^[a-z]/ { declaration = $0 }
  /^  proved require/ && declaration ~ /^pub / && FILENAME != "proved.stet" {
    print FILENAME ":" FNR ": a function with a `proved require` has to be internal, and not pub"
    has_failed = 1
  }
  END { exit has_failed }
' *.stet proofs/*.stet
