# flatplan

Plans the pages of a right-to-left magazine. SPEC.md has the brief, and NOTES.md has the rules.
