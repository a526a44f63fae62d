# Notes

## Open questions
- **May a feed with no hotels empty the catalog?** All of its bytes are covered and all of its
  lines understood, so the spec would allow it. It's far likelier to be a failed download, so
  removals are withheld.
- **How would we know that a supplier's file was cut short?** A cut inside a line leaves a line
  that isn't understood, which withholds removals. A cut exactly between two lines looks like a
  shorter feed. Catching that would take a count or a checksum from the supplier.
- **What if two lines have the same id?** The later one in the file wins, whoever read it first.

## Rules that must always hold
1. Every line is imported once, and whole, even when a split falls inside it.
2. A worker never gives away a line that it has already committed.
3. No hotel is removed as absent until every byte is covered and every line understood.
4. A hotel that the feed lists is never removed.
5. The map is true: each byte is in one range, and shows as read only if its lines were saved.
6. While one worker lives and some messages get through, the import finishes, with the same
   additions, changes and removals as one reader would find alone.
