# Notes

## Open questions about the spec

- **Is the broken machine counted as running when a donor is judged?** The spec doesn't say. Here
  it isn't, since both are stopped while the part is moved, and the repair may not work. So a small
  generator isn't offered for a large one if power would be short meanwhile, even though the
  repaired one could carry the load alone. The card names such machines under "Do not take from".
- **Do substitutions chain?** Here they don't. If A can replace B, and B can replace C, then A is
  offered for C only if the file says that too.
- **Can one machine depend on another?** The spec lists no such links, so there are none. A service
  that a vital machine can't run without, such as its fuel feed, has to be listed as vital itself.
- **What is a borrowing's cost?** The spec gives no measure. Here the technician puts a number on
  each ordinary service, and using up a vital service's reserve is dearer than any such number.

## Rules that must always hold

1. I'm never told to borrow from a machine if losing it would leave a vital service short.
2. Shelf stock comes before any borrowing, and a cheaper donor comes before a dearer one.
3. I'm only offered the part itself, or a substitute in the direction that I stated.
4. A part's count includes every nested assembly.
5. A spare that several cards rely on is marked on each of them.
6. Every vital machine has a card with every one of its parts, and no usable source is left off.
   So a part is listed as having no fallback exactly when it has none.
