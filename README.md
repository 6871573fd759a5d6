# numbered

A Stet package that assembles a document from independent pieces, and works out its section, figure and footnote numbers. SPEC.md says what it's for.
