# Notes

## Open questions
- **What do the phones export, and what does the database take?** The spec doesn't say. Tracks are
  read as CSV, and outlines are written as GeoJSON.
- **What are the corner limit and the allowed gap?** They're options, with 12 corners and 15 m as
  defaults.
- **Which "changes in area" are meant?** Both are reported: what simplifying changed, and the change
  since the field's previous survey.

## Rules that must always hold
1. Every exported outline is closed and never crosses itself.
2. No exported outline has more corners than the limit.
3. A second lap never doubles a field's area.
4. A gap beyond the allowed distance is never closed by guessing.
5. Fields of different farmers are never merged.
6. Every overlap between two fields is flagged.
7. No walk disappears: each one is a survey of a field, or is reported with why it couldn't be used.
