# Notes

## Open questions about the spec
- **What does a log look like?** The spec doesn't say. Here it's a line of JSON for each
  transaction, with its number in the source's commit order and whole rows before and after each
  change. It has no checksum, so damage is noticed only if it leaves a line that can't be read or
  that doesn't fit the data.
- **What is a scripted worker?** Here the workers are interleaved in one process, on a clock of
  ticks, and a script says how many ticks each takes. The same script always gives the same run.
- **When are constraints checked?** Here it's at the end of each transaction, so that one
  transaction can swap two unique values, or insert a child before its parent.

## Rules that must always hold
1. Readers always see an exact prefix of the source's commit order: every transaction up to the
   last point with no gaps, and nothing of any later one.
2. A transaction never starts until every earlier one has finished that changes the same row, frees
   a unique value that it needs, or creates a parent that it needs.
3. Each transaction takes effect exactly once, whenever the replica is killed, and even if the
   worker count changes after a restart.
4. Transactions that don't depend on each other don't wait for each other.
5. The chain that's reported is a real chain of dependencies, and no other took longer.
6. A log that doesn't fit the replica is refused, and never leaves it with a duplicate unique value
   or a child without its parent.
