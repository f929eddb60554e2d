# Notes

## Open questions about the spec

None.

## Rules that must always hold

1. No incoming line is written off before it arrived, or for more than it brought in. What was taken plus what remains equals what it brought in, exactly, in quantity and in value.
2. An item is written off against the same product and origin, oldest first, unless it names a line.
3. A completed declaration accounts for all of every item, through its packs and kits, by the recipes of the one day that counts for that item. No quantity is rounded.
4. A declaration is refused only if the stock can't cover it, or one of its items doesn't convert. It then uses no stock.
5. A write-off that an earlier run made never changes, as long as its completed declaration is given again. Its W line is written back as it was given, even if a new recipe has changed the innermost unit.
6. Adding a dated recipe never changes how a declaration dated before it is counted, written off or refused, in any run that finishes.
7. A product's stock is counted in the same unit on every day.
8. With `--until`, the statement counts no goods that arrive or leave after the chosen day. The option changes neither how a declaration dated on or before that day is written off or refused, nor which input stops the run.
9. Each outgoing declaration is in exactly one of completed.txt, refused.txt and later.txt, and those files can always be given back to the program.
10. No run finishes on a file that ends inside a line.
11. The statement lists each refused declaration once, and ends with every warning that its run prints. It has no other refusals or warnings.
12. Every line that the statement shows with value but no goods is warned of, and no other line gets that warning.

## Other rules

### Order

- Declarations have no time of day, so goods may leave on the day that they arrive.
- Within a declaration, items that name a line are served first. If the named line is short, the declaration is refused, and doesn't fall back to the oldest.

### Units and kits

- Codes are compared exactly, so `tea` isn't `TEA`.
- Each step of a conversion has to be exact to three decimals, and fit the quantity field. Otherwise an outgoing declaration is refused, and an incoming one stops the run.
- If the oldest line with stock is in a unit that no recipe converts, it isn't passed over, and the declaration is refused. So the order of items can matter. With an older line of 2 SACK and a newer one in BOX, a declaration of 2 SACK and then 1 BOX is completed, and one of 1 BOX and then 2 SACK is refused. A pack recipe, or naming the lines, avoids that.
- Kits that came in ready-made are written off first, and only the rest is traced to components, even where that rest is inexact. With 0.625 KG of a component to the KG, 10 KG of a blend can be assembled, but is refused if 0.5 KG came in ready-made. A recipe in grams avoids that.
- A kit may have any origin, whatever its components' are. One that names a line has to have come in on that line as a kit.
- A kit's W lines go from outer kits to inner ones, as they're nested on the declaration's date.
- A kit with only dated recipes is an ordinary product until the first of them.

### Values

- A write-off takes its share of the incoming line's value. What stays on the line is rounded to the nearest fils, with half a fils leaving, so the last of the goods take the last of the value.
- Earlier W lines may take more or less than their share, and the next write-offs from that line make up the difference.
- An outgoing item's own value is kept as written, and plays no part in matching. Nor do containers, which are written after the items.

### W lines from an earlier run

- They're checked by the same recipes as new ones. So they stand when a later recipe is added, and stop the run if they don't fit one that's been edited or backdated.
- If a W line's unit is a pack, it's unpacked like an item that names its line, even if its own item names none. The run stops if that makes its size depend on a recipe dated after both that line and any declaration that's still to be matched, even one that's left for later, since rule 6 would break. The reason gives the first such day on which it was another size.

### The later declaration that a reason names

- A reason that ends in "short" or "left" names the first declaration that came with W lines, goes after the refused one, and takes those goods from a line that had arrived by the refused one's date. It needn't have taken enough to matter. If the reason is about a named line, only that line counts.
- A reason for a kit names the component that's short, so only a later declaration that took that component is named, and not one that took the kit ready-made. Goods count in any unit.

### Warnings and the statement

- An item's goods are counted through its own unit, the unit of each component that it's traced to, and the packs inside those. For each line that it takes from, the outermost of those packs that the line came in, for those goods, is warned of if it or one inside it was another size. An item that's counted by its named line's date gets no warning.
- The warning about sizes compares pack by pack, on the two dates alone. So 10 cartons of 24 and 12 cartons of 20 are pallets of different sizes, and a size that has changed back is the same.
- A kit that came in ready-made is its item's own goods, so the warning about sizes covers its packs. It isn't traced, so the packs in its recipe count only if the item has some of that kit assembled too.
- Only the run that completes a declaration warns of its sizes, once for each item and line, in the order of the W lines. Those warnings come after the refusals. The warnings about value follow, in the order of the stock, and then the summary.
- The statement counts a refused declaration's goods as remaining, and the date in its heading takes no account of refused declarations. With `--until`, that date is the chosen day, even if it's after every declaration.

### Bad input

- A declaration number that's given twice, a second trader, or input with no declarations stops the run. So does an option that's given twice, or a date that isn't a real day.
- A file may begin with a byte order mark, and may be empty.
- A file that ends inside a line is called cut short before any other fault in it is reported, even if the cut splits a character. But one that's marked as Windows's UTF-16 is always refused for its encoding.
