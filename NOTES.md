# Notes

## Open questions about the spec

None.

## Rules that must always hold

1. No incoming line is written off for more than it brought in, in quantity or in value.
2. No incoming line is written off before it arrived.
3. What was taken from a line plus what remains equals what it brought in, exactly, in quantity and in value.
4. A declaration that can't be fully covered uses no stock.
5. An item is written off against the same product and origin, oldest first, unless it names a line.
6. A completed declaration accounts for all of every item, through its packs and kits, by the recipes of the one day that counts for that item, and no quantity is rounded.
7. A write-off that an earlier run made never changes, as long as its completed declaration is given again.
8. A declaration is refused only if the stock can't cover it, or one of its items doesn't convert.
9. No run finishes on a file that ends inside a line, and every file that the program writes for the next run can be given back to it.
10. Every line that the statement shows with value but no goods is warned of, and no other.
11. The statement lists each refused declaration once, and no other.
12. Adding a dated recipe never changes how a declaration dated before it is counted, written off or refused, in any run that finishes.
13. A product's stock is counted in the same unit on every day.
14. Recipes with no dates hold on every day, and bring no warning about sizes.
15. With `--until`, the statement counts no goods that arrive or leave after the chosen day.
16. `--until` changes neither how a declaration dated on or before that day is written off or refused, nor which input stops the run. Without it, nothing is left for later.
17. The statement ends with every warning that its run prints, and no other.
18. Each outgoing declaration is in exactly one of completed.txt, refused.txt and later.txt.

## Other rules

- The fixed-width layout is our own, as README.md gives it. All values are in dirhams, and none is converted.
- Declarations have no time of day, so goods may leave on the day that they arrive.
- Declarations go by date, and then by number compared as text. Incoming lines of one declaration go by item number.
- Within a declaration, items that name a line are served first. If the named line is short, the declaration is refused, and doesn't fall back to the oldest.
- Codes are compared exactly, so `tea` isn't `TEA`. On any one day, a product has one size for each unit and one kit recipe.
- Pack sizes aren't kept with the results. Editing a carton's recipe from 24 boxes to 20, in place of adding a dated one, recounts every carton that it applies to, with no warning about the size while the W lines still fit.
- The warning about sizes compares pack by pack, on the two dates alone. So 10 cartons of 24 and 12 cartons of 20 are pallets of different sizes, and a size that has changed back is the same.
- A kit that came in ready-made is its item's own goods, so the warning about sizes covers its packs. It isn't traced, so the packs in its recipe count only if the item has some of that kit assembled too.
- A kit's W lines go from outer kits to inner ones, as they're nested on the declaration's date.
- A write-off takes its share of the incoming line's value. What stays on the line is rounded to the nearest fils, with half a fils leaving, so the last of the goods take the last of the value.
- If earlier W lines took more or less than their share of a value, the next write-offs from that line make up the difference. If the line has no goods left, the difference stays on it, and the run warns of it and goes on.
- An outgoing item's own value is kept as written, and plays no part in matching. Nor do containers, which are written after the items.
- If the oldest line with stock is in a unit that no recipe converts, the declaration is refused. That line isn't passed over.
- So the order of items can matter where units don't convert. With an older line of 2 SACK and a newer one in BOX, a declaration of 2 SACK and then 1 BOX is completed, and one of 1 BOX and then 2 SACK is refused. A pack recipe, or naming the lines, avoids that.
- Kits that came in ready-made are written off first, and only the rest is traced to components, even where that rest is inexact. With 0.625 KG of a component to the KG, 10 KG of a blend can be assembled, but is refused if 0.5 KG came in ready-made. A recipe in grams avoids that.
- A kit may have any origin. It's not checked against its components' origins.
- A kit that names a line has to have come in on that line as a kit.
- Each step of a conversion has to be exact to three decimals, and fit the quantity field. Otherwise an outgoing declaration is refused, and an incoming one stops the run.
- A declaration number that's given twice, a second trader, or input with no declarations stops the run.
- A file that ends inside a line is called cut short before any other fault in it is reported, even if the cut splits a character. But one that's marked as Windows's UTF-16 is always refused for its encoding.
- An earlier run's W lines are written back as they were given, even if a new recipe has changed the innermost unit.
- If such a W line's unit is now a pack, it's unpacked like an item that names its line, even if its own item names none. The run stops if that makes its size depend on a recipe dated after both that line and any declaration that's still to be matched, even one that's left for later, since rule 12 would break. The reason gives the first such day on which it was another size.
- W lines that no longer fit stop the run, as they may if a recipe that they used has been edited, or one has been backdated. To match such a declaration afresh, delete its W lines.
- A reason for a kit names the component that's short, so only a later declaration that took that component is named, and not one that took the kit ready-made. Goods count in any unit.
- A declaration that's completed in the same run is never named in a reason. It may be in the next run, when it comes with its W lines.
- The statement counts a refused declaration's goods as remaining, and the date in its heading takes no account of refused declarations. With `--until`, that date is the chosen day, even if it's after every declaration.
