#!/bin/sh
# Checks that `stet prove` passes in a program that imports the package. That proves some of the
# package's claims again, and can fail where the package's own proof passes. It can take over a
# minute, so the gate doesn't run it. Run it from the package's folder.
set -eu

package=$PWD
scratch=$(mktemp -d)
trap 'rm -rf "$scratch"' EXIT

stet new "$scratch/report" tool empty
cd "$scratch/report"

# This exits with 3 when the package is installed, and still needs a grant.
stet add "$package" docs/numbered || [ $? -eq 3 ]
echo "  may use Html" >> package.stet

cat > src/main.stet <<'END'
import docs/numbered { Piece, ref }

fn main() {
  var report = Piece.new(), chapter = Piece.new()
  chapter.heading(1, "Terns", label: "terns")
  report.include(chapter)
  report.paragraph("See {ref("terns")}.")
  document = numbered.assemble(report)
  Console.print(numbered.to_text(document))
  Console.print(numbered.to_html(document).text())
}
END

stet prove
