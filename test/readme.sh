#!/bin/sh
# Runs README.md's programs, and checks that they print what their comments say.
set -eu

mkdir -p tmp/readme

# Within the package, it's imported without its scope.
example() {
  awk -v wanted="$1" '/^```$/ { inside = 0 } inside && count == wanted; /^```stet$/ { inside = 1; count++ }' README.md |
    sed 's|^import studio/crawl|import crawl|' > "tmp/readme/example_$1.stet"
  stet run "tmp/readme/example_$1.stet" > tmp/readme/printed.txt
  diff - tmp/readme/printed.txt
}

example 1 <<END
131 frames drawn in 282 fields
END

example 2 <<END
news: 3
headline: no limit
visible
1 left in line
END

example 3 <<END
-: no limit
--: 3
---: 1
END

# demo/rebook.tests only speaks for README.md while the two programs are the same.
tail -n +3 demo/rebook.stet | diff - tmp/readme/example_3.stet
rm -r tmp/readme
