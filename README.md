# Free Zone Declaration Matcher

Goods that are stored in a Dubai free zone have to be accounted for when they leave, even if they've been repacked or assembled into kits. This command does that for the customs desk. It writes off each outgoing item against earlier incoming lines of the same product and origin, oldest first unless the item names a line. It saves the completed declarations, and a statement of what should remain.

## An example

Build the program with `stet build`, which writes tmp/main. The files in example/ are one trader's. A declaration has an H (header) line, I (item) lines and C (container) lines. This one brings in 10 cartons of tea from India, worth 2,400 dirhams:

    $ head -n 3 example/incoming.txt
    H IN-0001          IN  2027-01-02 AE-1001      By sea from Kolkata
    I    1 TEA              IN              10 CTN            2400.00                       Assam tea, cartons of 24 boxes
    C MSKU1234565 20GP

A second brings in 120 loose boxes and 50 cartons of mugs. The trader's recipes say that a carton holds 24 boxes or 6 mugs, and that a gift set is 2 boxes and a mug. This command matches the two outgoing declarations:

    $ tmp/main example/incoming.txt example/outgoing.txt --recipes example/recipes.txt --out tmp/january
    refused OUT-0002, item 2: needs 300 PCS of MUG from CN, and is 32 PCS short
    1 completed, 1 refused

It exits with 1 because a declaration was refused. OUT-0002 asks for 300 mugs, but OUT-0001 has already taken 32 of the 300 that came in. A refused declaration uses no stock, and the results are saved all the same.

OUT-0001 comes back with W (write-off) lines after each of its items. They say what was taken, its value, and the incoming declaration and item that it came from. The gift sets are traced to their tea and mugs.

    $ cat tmp/january/completed.txt
    H OUT-0001         OUT 2027-01-06 AE-1001      By road to Muscat
    I    1 TEA              IN             250 BOX                                          Assam tea
    W    1 TEA              IN             240 BOX            2400.00 IN-0001             1
    W    1 TEA              IN              10 BOX             125.00 IN-0002             2
    I    2 MUG              CN              20 PCS                    IN-0002             1 Mugs
    W    2 MUG              CN              20 PCS              66.67 IN-0002             1
    I    3 GIFT             AE              12 SET                                          Gift sets
    W    3 TEA              IN              24 BOX             300.00 IN-0002             2
    W    3 MUG              CN              12 PCS              40.00 IN-0002             1
    C CSQU3054383 20GP

The statement begins with the totals:

    $ head -n 7 tmp/january/statement.txt
    Stock of trader AE-1001, after the declarations up to 2027-01-06

    WHAT SHOULD REMAIN

    Product  Origin  Unit  Quantity  Value (AED)
    MUG      CN      PCS        268       893.33
    TEA      IN      BOX         86     1,075.00

### The next period

**The program remembers nothing between runs.** Give it all the incoming declarations again, and any new outgoing ones. In place of the earlier outgoing ones, **give the latest completed.txt, refused.txt and any later.txt,** with your corrections.

Suppose that the 300 mugs were a slip for 30. This corrects them, and adds February's declarations:

    $ sed 's/ 300 PCS/  30 PCS/' tmp/january/refused.txt > tmp/corrected.txt
    $ tmp/main example/incoming.txt example/february.txt tmp/january/completed.txt tmp/corrected.txt --recipes example/recipes.txt --out tmp/february
    2 completed, 0 refused, 1 kept from before

Nothing is refused, so it exits with 0. January's write-offs stand, and the new completed.txt holds both old and new.

## What's proved, and what's only tested

These rules are proved for every run that isn't stopped for bad input. The proofs cover one run, from when its input has been read until its results are put into words.

- The stock has one line for each incoming item, with that item's goods and value. Lines go by date, declaration number and item number.
- No line is written off before it arrived, or for more than it brought in. The quantity and value taken, plus those left, equal what it brought in exactly.
- Each outgoing declaration is completed, refused or left for later, just once. They take their turns by date and then number, after those that came with W lines. One that's refused uses no stock.
- A completed item's write-offs are exactly its goods, through its packs and kits, by the recipes of the day that counts for it. No quantity is rounded.
- An item that names a line takes from that line alone. Any other that's matched in this run takes from a line only if its declaration leaves nothing on older lines of those goods.
- A declaration that came with W lines keeps just those write-offs.
- A declaration is refused for want of stock only if no choice of lines and kits would cover it at its turn. The only other refusal is for an item that could meet a quantity or a unit that doesn't convert. It's only tested that it did meet one. Both proofs cover just a refusal's first reason.
- The stock at the end of a chosen day counts all that arrived or left by then, and nothing later.
- A line is picked for a warning about value just when all its goods have been written off and some of its value hasn't. A write-off is picked for a warning about sizes just when NOTES.md says.
- The search for a day's recipe finds the latest that has begun. It's only tested that recipes are filed under their own dates, and that a kit's components are looked up by that search. Every rule about recipes relies on that.

Some things are checked on every run, which stops if they fail. Earlier W lines have to fit the stock and their items, all declarations have to be one trader's, and no file may end inside a line. It's proved that nothing gets past those checks.

The rest is only tested, including these things:

- The input is read correctly, and only bad input stops a run. A run's own files can be given back to it.
- The saved files, the statement's totals, the summary, and the wording and order of reasons and warnings are right. So is the later declaration that a reason names.
- Each W line gets its share of the value, and ready-made kits go before components.
- A later recipe, or `--until`, leaves the results of earlier declarations as they were.

The tests compare the whole command with a slow model on generated histories, cut each kind of file at every byte, and save with crashes and a failing disk. The scripts in test/ try this page's example commands, and audit runs of 100,000 lines. Run them all with `stet test --thorough --scripts`, and the proofs with `stet prove --thorough`. The main claims are on `match_all` in src/matching.stet, and on `Stock` in src/stock.stet.

## Limits

You could meet these unawares. NOTES.md has the finer rules.

- The program can't see that a saved file was left out, or cut exactly at a line's end. Without completed.txt, its goods can be written off again.
- Nor can it see that an old pack size was edited, which recounts past arrivals. Add a dated recipe instead.
- After a value is corrected, the next write-offs make up the difference, so their values can look odd. A value below what's already been written off stops the run.
- A dated kit recipe with a mistyped product is taken for a new kit, and the old recipe goes on.
- A refusal for units that don't convert may be completed by the next run, unchanged, if a later declaration has emptied the line that was in its way.
- An item that names no line may take one that a later declaration names.
- Declaration numbers are compared as text, so on one day, I10 is older than I9.
- Thousands of refusals are slow if each asks for more than a stock that's spread over very many lines.

## The command

    tmp/main FILE... [--recipes FILE] [--until DATE] --out FOLDER

Name any number of one trader's declaration files, in any order. The folder has to be new, and appears whole or not at all.

| File | What it holds |
|-|-|
| completed.txt | The outgoing declarations that were covered, with their W lines |
| refused.txt | Those that weren't, each after its reasons |
| later.txt | With `--until` only, those that were left for later, by date and then number |
| statement.txt | What should remain, by product and by incoming line, and then any refusals and warnings |

| Exit code | What happened |
|-|-|
| 0 | Nothing was refused. |
| 1 | Something was refused. |
| 2 | The input was bad, and nothing was written. |
| 3 | The folder couldn't be saved. |
| 101 or 141 | The results were saved, but couldn't be printed. It's 141 if the reader stopped early, as `head` does. |

With `--until`, declarations dated after that day are left for later, and the statement gives the stock at the end of that day. Bad input still stops the run, whatever its date.

    $ tmp/main example/incoming.txt example/outgoing.txt --recipes example/recipes.txt --until 2027-01-06 --out tmp/sixth
    1 completed, 0 refused, 1 left for later

The last count includes incoming declarations. It also includes any later ones that an earlier run had completed, which stay in completed.txt. Their W lines still hold their goods, though the statement shows them in stock.

## The format of declarations

| Line | Columns | Field |
|-|-|-|
| H, a header | 3-18 | Declaration number |
| | 20-22 | `IN` or `OUT` |
| | 24-33 | Date, as YYYY-MM-DD |
| | 35-46 | Trader's code |
| I, an item, or W, a write-off | 3-6 | Item number, higher than that of the item before |
| | 8-23 | Product |
| | 25-26 | Origin, in two capital letters |
| | 28-42 | Quantity, above 0 and up to 99999999999.999 |
| | 44-49 | Unit |
| | 51-65 | The whole line's value in dirhams, up to 999999999999.99. An outgoing item may leave it blank |
| | 67-82, 84-87 | The incoming declaration and item number that an outgoing item names, if any, or that a W line takes from |
| C, a container | 3-13 | Container number |

Codes are one ASCII word, aligned left, and numbers are aligned right. The column after each field is blank. After a line's last field comes any UTF-8 text, which is kept.

Here and in recipes, blank lines and lines that begin with `#` are skipped. **Every line has to end in LF or CR LF, even the last,** or the file is taken to be cut short.

## The format of recipes

    pack TEA CTN = 24 BOX
    kit GIFT SET = 2 BOX TEA IN + 1 PCS MUG CN
    from 2027-02-01 pack TEA CTN = 20 BOX

A `pack` says what one unit of a product holds. A `kit` lists the quantity, unit, product and origin of each component. A component with no origin has that of its kit. Packs may hold packs, and kits may hold kits, but none may hold itself, taking all dates together. New W lines and the statement count each product in its innermost unit.

A recipe with `from` holds from that day until a later one takes over, and one without holds from the beginning. The order of the lines doesn't matter. The recipes for one pack or kit need different dates and the same unit, and a dated pack needs an undated recipe too.

| What's counted | Whose recipes count |
|-|-|
| An incoming line | Its own date's |
| An outgoing item | Its declaration's date's, at every level of packs and kits |
| An item that names a line that has arrived, and is in that line's declared unit or a pack inside it | That line's date's, since those very packs are leaving |

## Refusals, warnings and their remedies

### A later declaration has taken the goods

Earlier runs' W lines come off the stock first, whatever their date. So a corrected or backdated declaration can find its goods gone:

    refused O1, item 1: needs 10 BOX of TEA from IN, and is 10 BOX short; O2 of 2027-02-10 has taken some

Delete all of O2's W lines from a copy of completed.txt, and give that copy with O1. Both are then matched afresh, by date. If O1 is still refused and names another, do the same with that one. O2 may get other W lines than those that you filed, or be refused itself.

### A pack was another size

By the recipes above, a carton that leaves in February is 20 boxes, even if it's written off against January's cartons of 24. The run that matches it warns of this:

    warning: O1 item 1 takes from I1 item 1, whose CTN was another size

If old cartons did leave, correct the declaration as below, and match it afresh, without its W lines. If a later declaration has since taken the boxes that seemed to be left, match that one afresh too.

| They left | Remedy | Its limits |
|-|-|-|
| As cartons | Name their line in the item. | Cartons from two lines need two items. |
| On a pallet | Declare the cartons in place of the pallet, and name their line. | The declaration no longer shows a pallet. Naming the line on the pallet itself helps only if that line came in pallets. |
| In a kit | Declare the components in place of the kit, and name the cartons' line. | The declaration no longer shows a kit. A kit can't name its components' lines. |
| In a kit that has to be declared as one | Give its recipe in boxes while the old cartons last, as in `from 2027-02-01 kit GIFT SET = 24 BOX TEA IN`, and in cartons again from a later date. | It holds for all those kits on those days, and brings no warning. Any that were already completed have to be matched afresh. |

### A line has value but no goods

If an incoming value is corrected upward after all its goods have left, the difference stays on the line, and each run warns of it:

    warning: I1 item 1 has no goods left, but is still worth 40.00

Warnings change no figure and no exit code.
