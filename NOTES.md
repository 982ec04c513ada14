# Notes

## Open questions about the spec
- **Who may edit a climb?** Members edit together, yet substitutes need the author's consent, and a helper's edit could put a substitute in by hand. So the author invites the editors, and only the author can edit while one of the climb's holds is moved, turned or gone.
- **What is within a span?** We take the straight line between two holds on a flat wall. Feet, overhangs and the way that a hold faces don't count.
- **Does turning a hold change a climb?** We say that it does. The climb gets a new version and its author is offered substitutes, though the span that it needs stays the same.

## Rules that must always hold
1. A climb is listed as reachable for me only if a chain of its holds joins its start to its finish within my span. If there is such a chain, it's listed as reachable.
2. When a hold is moved, turned or removed, every climb that uses it is rechecked at once, and my live list catches up.
3. My ascent stays with the version that I climbed, and that version never changes.
4. No substitute goes into my climb without my consent.
5. Nobody's edit overwrites a change that they haven't seen.
6. Only staff change the wall.
7. What the server has confirmed survives a crash.
