# Notes

## Open questions about the spec

- **What is the fixed-width layout?** The spec gives no columns, so the ones in README.md are ours.
- **Is the same day "earlier"?** Declarations have no time of day, so goods may leave on the day that they arrive.
- **Does a named line that runs short fall back to the oldest?** No. The declaration is refused, since it would otherwise say something that the trader didn't.
- **What about a kit that also came in ready-made?** Ready-made kits are written off first, and only the rest is traced to components.

## Rules that must always hold

1. No incoming line is written off for more than it brought in, in quantity or in value.
2. No incoming line is written off before it arrived.
3. What was taken from a line plus what remains equals what it brought in, exactly, in quantity and in value.
4. A declaration that can't be fully covered uses no stock.
5. An item is written off against the same product and origin, oldest first, unless it names a line.
6. A completed declaration accounts for all of every item, through its packs and kits, and no quantity is rounded.
