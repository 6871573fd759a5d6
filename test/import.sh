#!/bin/sh
# Adds the package to a new program, with only the grant that README.md asks for, and runs the
# README's example there.
set -eu

package=$PWD
scratch=$(mktemp -d)
trap 'rm -rf "$scratch"' EXIT

stet new "$scratch/report" tool empty
cd "$scratch/report"

# This exits with 3 when the package is installed, and still needs a grant.
stet add "$package" docs/numbered || [ $? -eq 3 ]
echo "  may use Html" >> package.stet

cat > src/main.stet <<'END'
import docs/numbered { Piece }

fn main() {
  var report = Piece.new()
  report.heading(1, "Terns")
  Console.print(numbered.to_html(numbered.assemble(report)).text())
}
END

stet run src/main.stet > page.html
grep -q "<h2 id='terns'>" page.html

# Prints README.md's block of code in this language.
block() {
  sed -n "/^\`\`\`$1\$/,/^\`\`\`\$/p" "$package/README.md" | sed '1d;$d'
}

block stet > src/main.stet
stet run src/main.stet > printed.txt
block text | diff - printed.txt
