# Free Zone Declaration Matcher

Writes off outgoing customs declarations against the incoming lines that they came from. Each item takes the same product and origin, oldest first unless it names a line. Pack sizes are converted, and kits are traced back to their components.

## Running it

    stet build
    tmp/main example/incoming.txt example/outgoing.txt --recipes example/recipes.txt --out tmp/january

Name any number of one trader's declaration files, in any order. `--recipes` names one file, and may be left out. `--out` is a new folder, which appears whole or not at all, and holds:

| File | What's in it |
|-|-|
| completed.txt | The outgoing declarations that were covered, with W (write-off) lines after each item |
| refused.txt | Those that weren't, each after its reasons. They have used no stock |
| later.txt | Only with `--until`: the outgoing declarations that were left for later and have no W lines, by date and then number. It's empty if there are none |
| statement.txt | What should remain, by product and by incoming line, then the number and date of any refused declarations, and then any warnings, exactly as printed, under `WARNINGS` |

The exit code is 0 if nothing was refused, and 1 if something was, as in the example. It's 2 for bad input, and then nothing is written, or 3 if the folder couldn't be saved. It's 101 if the results were saved but standard output couldn't be written, or 141 if that's because its reader stopped early, as `| head` does.

**The program remembers nothing between runs.** Next time, give it all the incoming declarations and any new outgoing ones. In place of the earlier outgoing ones, **give the latest completed.txt, refused.txt and any later.txt again,** with your corrections. Each outgoing declaration is in exactly one of those files, and the run can't tell if one is left out:

    tmp/main example/incoming.txt tmp/january/completed.txt tmp/january/refused.txt --recipes example/recipes.txt --out tmp/february

Write-offs that were made before then stand as they are, and the new completed.txt holds both old and new. So if an incoming value is corrected upward after all its goods have left, the difference stays on the line. The run goes on, with the same exit code, and warns of each such line on standard output, between the refusals and the summary:

    warning: I1 item 1 has no goods left, but is still worth 40.00

### A refusal whose goods a later declaration has taken

W lines from an earlier run come off the stock first, whatever their date. So a corrected or backdated declaration can find its goods gone. It stays refused, and a reason that ends in "short" or "left" says so, on the screen and in refused.txt:

    refused O1, item 1: needs 10 BOX of TEA from IN, and is 10 BOX short; O2 of 2027-02-10 has taken some

O2 came with W lines, goes after O1 by date and then number, and takes the goods that the reason names from a line that had arrived by O1's date. If the reason is about what's left on a named line, only that line counts. Just the first such declaration is named, whether or not it took enough to matter.

To match both afresh, delete all of O2's W lines from a copy of completed.txt, and give that copy with O1. They then take their turns by date. If O1 is still refused and names another, do the same with that one. O2 may get other W lines than those that you filed, or be refused itself.

### A run up to a chosen day

    tmp/main example/incoming.txt example/outgoing.txt --recipes example/recipes.txt --until 2027-01-06 --out tmp/sixth

With `--until DATE`, as YYYY-MM-DD, declarations dated on or before that day are handled as usual, and later ones are left for later. The statement gives the stock at the end of that day, and counts no goods that arrive or leave after it. A later incoming declaration has no rows in it. A later outgoing one is neither completed nor refused, and brings no warning and no exit code 1. The summary counts both kinds, if there are any:

    1 completed, 0 refused, 1 left for later

Outgoing declarations that were left for later are saved in later.txt, so give that to the next run too:

    tmp/main example/incoming.txt tmp/sixth/completed.txt tmp/sixth/refused.txt tmp/sixth/later.txt --recipes example/recipes.txt --out tmp/rest

The exception is one that an earlier run had already completed. It's counted as left for later too, and isn't in the statement, but it stays in the new completed.txt, so giving that file gives it again. Its W lines still hold their goods, so a backdated declaration can't take them, even though the statement shows them in stock.

Bad input stops the run whatever its date. So does an `--until` that isn't a real day, or is given twice.

## Declarations

    H OUT-0001         OUT 2027-01-06 AE-1001      By road to Muscat
    I    1 TEA              IN             250 BOX                                          Assam tea
    W    1 TEA              IN             240 BOX            2400.00 IN-0001             1
    W    1 TEA              IN              10 BOX             125.00 IN-0002             2
    C CSQU3054383 20GP

| Line | Columns | Field |
|-|-|-|
| H, a header | 3-18 | Declaration number |
| | 20-22 | `IN` or `OUT` |
| | 24-33 | Date, as YYYY-MM-DD |
| | 35-46 | Trader's code |
| I, an item, or W, a write-off | 3-6 | Item number, higher than that of the item before |
| | 8-23 | Product |
| | 25-26 | Origin, in two capital letters |
| | 28-42 | Quantity, above 0 and up to 99999999999.999 |
| | 44-49 | Unit |
| | 51-65 | The whole line's value in dirhams, up to 999999999999.99. An outgoing item may leave it blank |
| | 67-82, 84-87 | An incoming declaration and its item number: the line that an outgoing item names, if any, or that a W line takes from |
| C, a container | 3-13 | Container number |

Codes are one ASCII word, aligned left, and numbers are aligned right. The column after each field is blank. After a line's last field comes any UTF-8 text, which is kept. Blank lines, and lines that begin with `#`, are skipped, and lines end in LF or CR LF. That goes for recipes too.

**The last line needs its line ending too,** even if it's a comment. Otherwise the run stops with exit code 2, since the file may be cut short. An empty file is fine, with or without a byte order mark. A cut exactly at a line's end, or a file that's left out, can't be seen. If that happens to completed.txt, the stock that it no longer lists can be written off again.

## Recipes

    pack TEA CTN = 24 BOX
    pack MUG CTN = 6 PCS
    kit GIFT SET = 2 BOX TEA IN + 1 PCS MUG CN

A `pack` says what one unit of a product holds. A `kit` lists the quantity, unit, product and origin of each component. A component with no origin has that of the kit whose recipe lists it. Packs may hold packs, and kits may hold kits. New W lines and the statement count each product in its innermost unit.

### Recipes that change on a date

Any recipe may begin with `from` and a date:

    pack TEA CTN = 24 BOX
    from 2027-02-01 pack TEA CTN = 20 BOX
    from 2027-03-01 kit GIFT SET = 3 BOX TEA IN

It holds from that day, inclusive, until a later one for the same pack or kit takes over. An undated recipe holds from the beginning, and the order of the lines doesn't matter. So here 10 cartons that arrive in January and 10 in February make 440 boxes. GIFT has only a dated recipe, so it's an ordinary product until March.

| What's counted | Whose recipes |
|-|-|
| An incoming line | Its own date's |
| An outgoing item | Its declaration's date's, at every level of packs and kits, whenever its goods arrived |
| An item that names a line that has arrived, and is in a unit that the line came packed in | That line's date's, since those very cartons are leaving |

A line came packed in its declared unit and in each pack inside that. One declared in pallets of cartons came packed in both, and one declared in loose boxes in neither. W lines from an earlier run are checked by the same rules. They stand when a later recipe is added, and a backdated recipe that they don't fit stops the run.

So a carton that leaves in February, by itself, on a pallet or in a kit, is 20 boxes even if it's written off against January's, unless its item is counted by a named line's date. The run warns of this:

    warning: O1 item 1 takes from I1 item 1, whose CTN was another size

An item's goods are counted through its own unit, the unit of each component that it's traced to, and the packs inside those. For each line that it takes from, the run finds the outermost of those packs, for those goods, that the line came packed in. It warns, and names that pack, if it or one inside it has different sizes on the two dates.

There's one warning for each such item and line, in the order of the W lines, after the refusals and before the warnings about value. An item that's counted by its named line's date gets none, nor do declarations that were refused or kept from before. So only the statement of the run that matched a declaration has its warnings about sizes, and a later one doesn't repeat them. The figures and the exit code aren't affected.

If old cartons did leave, correct the declaration as below, and match it afresh, without its W lines.

| They left | Remedy | Its limits |
|-|-|-|
| As cartons | Name their line in the item | An item names one line, so cartons from two lines need two items |
| On a pallet | Declare the cartons in place of the pallet, and name their line | The declaration no longer shows a pallet. Naming the line on the pallet itself helps only if that line came in pallets |
| In a kit | Declare the components in place of the kit, and name the cartons' line | The declaration no longer shows a kit. A kit itself can't name its components' lines |
| In a kit that has to be declared as one | Give its recipe in boxes while the old cartons last, as in `from 2027-02-01 kit GIFT SET = 24 BOX TEA IN`, and in cartons again from a later date | It holds for all those kits on those days, whichever cartons went into them, and brings no warning. Any that were already completed have to be matched afresh too |

Each of these can fail if a later declaration has since taken the boxes that seemed to be left. Then match that one afresh too.

These stop the run with exit code 2:

- `from` without a real date, as YYYY-MM-DD, and then a recipe.
- Two recipes for one pack or kit with the same date, or both undated.
- A dated pack that has no undated recipe too.
- A pack whose recipes don't all hold the same unit, or a kit whose recipes aren't all for the same unit.
- A kit that contains itself, taking the recipes of all dates together.

## What's proved

These rules hold for every run that isn't stopped for bad input. They're about one run and the files that it's given, so they can't protect an earlier write-off that's left out. The proofs begin once the declarations, recipes and options have been read, and end before anything is printed, so the saved files, the warnings and the summary are only tested. src/accounting.stet, src/covering.stet and src/turns.stet define their terms.

**The stock**

- It has one line for each incoming item and no other, with that item's date, goods and value, and its quantity unpacked by the recipes of that date. Lines go by date, then by declaration number, and then by item number.
- No incoming line is written off for more quantity or value than it brought in, or by a declaration dated before it arrived.
- For each line, the quantity and value taken plus those left equal what it brought in, exactly.
- The stock at the end of a chosen day has just the lines that had arrived by then. Each has what it brought in, less exactly the write-offs dated on or before that day, in quantity and in value.
- A line is picked for a warning about value just when all its goods have been written off, by the end of any chosen day, and some of its value hasn't. Each is picked once, in the stock's order.
- Unpacking gives the innermost unit, and multiplies by the size of each pack on the way. It's never rounded, and fails just when a step isn't exact or doesn't fit. The innermost unit is the same on every day.

**Dated recipes**

- The recipe that holds on a day is the latest that's dated on or before it, or else the undated one. Later ones make no difference. The search by date is proved, but it's only tested that each recipe is filed under its own date, and that a kit is traced by the one that the search finds. Every rule here that mentions recipes relies on that.
- Each item is counted by the recipes of one day, as the table above gives it, and that day is never after its declaration's date. The rules below go by those recipes.
- A write-off is picked for a warning about sizes, and its pack is named, just as "Recipes that change on a date" says. Looking up the units that a kit's recipe lists is only tested, and so is that each write-off is picked once, and in order.

**Outgoing declarations**

- They take their turns by date and then by number, after all those that came with W lines.
- Each is either completed or refused, once, unless it's dated after the chosen day. Then it isn't matched, but is kept, once: with the completed ones if it came with W lines, and otherwise in the list for later.txt. That list's order is only tested. One that's refused leaves the stock as it was.
- The count of those left for later takes in every declaration dated after the chosen day, incoming ones too.
- In a completed one, each item's write-offs are exactly its goods, with any kits that aren't taken ready-made replaced by what their recipes list. Nothing is missing, over or rounded, and no other product or origin is taken.
- An item that names a line takes its own goods, from that line alone. Any other item that's matched in this run takes from a line only if the declaration leaves nothing on the earlier lines of those goods.
- One that came with W lines is never refused. Its write-offs are those lines and no others: the same incoming line, goods and value, and the same quantity once it's unpacked.
- One is refused for want of stock only if, when its turn comes, no choice of lines and of kits to assemble would cover it.
- The only other refusal is for a conversion: an item's packs and kits lead to a quantity that's inexact or too large, or to a unit that doesn't convert. It's proved that the item could meet such a fault, and only tested that it did. So the proof doesn't rule out wrongly refusing a kit with a fraction in its recipe or in a component's pack, or goods that are also in stock in a unit that doesn't convert.

If a refusal has several reasons, those last two rules cover only the first.

## What's checked on every run

- W lines from an earlier run have to fit the stock and account for exactly their items. It's proved that none get past otherwise.
- The declarations have to be all one trader's. It's proved that no run finishes otherwise.
- Each file has to be empty or end in a line ending. It's proved that no results are saved otherwise, and that the text made for completed.txt, refused.txt and later.txt is always empty or ends in one.
- No pack or kit may hold itself, taking all dates together, and a pack has to hold the same unit on every day.

## What's only tested

- Reading and writing the files, which includes the statement's totals and its list of refusals, and that earlier W lines come back letter for letter.
- That a run stops only for bad input, and so that sound W lines are accepted, and that a run's own files can be given back.
- That a W line in packs stops the run if it was another size on the date of an earlier declaration that's still to be matched.
- That adding a dated recipe leaves the whole results of earlier declarations as they were, down to the order of their W lines and the reasons for their refusals.
- That `--until` leaves the whole results of the declarations up to that day as they are without it, and that later bad input still stops the run.
- That ready-made kits go before components.
- Which later declaration a reason names. It's proved that naming one changes nothing else about the refusals.
- That an item is refused for a conversion just when it needs that one, and the wording of every reason.
- That each W line gets its fair share of the incoming line's value. The formula is proved, but not that every new W line goes by it.

The whole command is compared, over one run, over two and after values are corrected, with a model that hands out goods one piece at a time. Its inputs have generated recipes, with fractions, packs within packs and kits within kits. The first two comparisons are made both with and without dated recipes, and each of the three is made up to a chosen day too. Each kind of input file is cut at every byte. Saving is tried with crashes and a failing disk, and test/large.py audits the files from 100,000 incoming lines and as many outgoing items, with and without `--until`. test/dated.py audits a run of that size with as many dated recipes too. test/backdated.py checks that 100,000 refusals aren't slowed by looking for later declarations. test/scaling.py checks that one long declaration takes about as long as the same items in short ones.
