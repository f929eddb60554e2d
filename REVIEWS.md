# Reviews

## 2027-01-09, of commit b7642f2

One small bug, which stops a run and gives no wrong figure.

### What was tried

- A separate exact model, written from README.md and NOTES.md, agreed with the program on 3,000 histories of three runs each. They had dated and nested packs and kits, fractions, named lines, backdated declarations and `--until`. None of 6,000 damaged inputs caused a panic.
- The edges of dates, numbers and options, malformed and circular recipes, and descriptions with Arabic, control characters or text that looks like a header.
- The same file twice, the wrong file, links, a pipe that stalls for two minutes, the program piped into itself, and an input replaced during a run.
- Six runs into one folder at once, a run killed while saving, a failing write and a closed standard output.
- test/large.py's audit at 1,000,000 lines, 20,000 files, kits 20,000 deep, and a kit of 100,000 components.

### Bug: a run's own files can't be given back, if a pack's size has changed and changed back

It takes a W line in a pack that its incoming line didn't come in, such as one written by hand. recipes.txt:

    pack TEA CTN = 24 BOX
    from 2027-02-01 pack TEA CTN = 20 BOX
    from 2027-03-01 pack TEA CTN = 24 BOX

in.txt:

    H I1               IN  2027-01-05 AE-1
    I    1 TEA              IN             100 BOX            1000.00

out.txt:

    H O1               OUT 2027-01-10 AE-1
    I    1 TEA              IN               1 BOX
    H O2               OUT 2027-02-10 AE-1
    I    1 TEA              IN             500 BOX
    H O9               OUT 2027-04-01 AE-1
    I    1 TEA              IN               1 CTN
    W    1 TEA              IN               1 CTN             240.00 I1                  1

The runs:

    tmp/main in.txt out.txt --recipes recipes.txt --out a
    tmp/main in.txt a/completed.txt a/refused.txt --recipes recipes.txt --out b

**The right answer:** the first run stops with exit code 2. NOTES.md says that a run stops if such a W line's size depends on a recipe dated after both its line and a declaration that's still to be matched. Here it depends on March's, and O2 is dated 10 February. And if the first run does finish, the second has to, by rule 9: "every file that the program writes for the next run can be given back to it".

**What it did:** the first run saved its results, with "1 completed, 1 refused, 1 kept from before". The second exited with 2, as the first does if O1 is left out:

    freezone: the W lines of O9 can't stand: item 1: CTN was another size on 2027-02-10, so write what's taken from I1 item 1 in BOX

### For the owner to decide

README.md or NOTES.md allows each of these. Each was tried, and could hurt a user.

1. **Goods can be written off twice if completed.txt is left out,** or cut at a line's end. After one run wrote off all 10 boxes of a line, a run without its completed.txt wrote off the same 10 for another declaration, with exit code 0 and no warning.
2. **Editing a pack's size recounts past arrivals without a warning.** 10 cartons came in and 24 boxes left. With the carton edited from 24 to 20, the stock falls from 216 boxes to 176, with exit code 0.
3. **Old cartons that leave on a pallet or in a kit are counted at the new size, without a warning.** 10 cartons of 24 arrive in January, and a carton is 20 from February. One pallet of 10 cartons then takes 200 boxes, and the statement shows 40 that aren't there. Naming the line doesn't help. 10 kits of one carton each do the same. Only an item of 10 cartons is warned of.
4. **With `--until`, a declaration can be refused for goods that the statement shows.** This is the open question in NOTES.md. An earlier run wrote off all 10 boxes on 10 February. Up to 31 January, a backdated order for 4 is "4 BOX short", beside a statement with 10 left. The reason doesn't mention February's declaration.
5. **Declarations that were left for later are easy to lose.** No saved file names or counts them, so a next run from completed.txt and refused.txt alone omits them, with exit code 0. Giving the original file again beside completed.txt stops with "O1 is given twice", so they still have to be cut out by hand.
6. **A corrected value can give odd figures without a warning.** Of 10 boxes worth 100.00, 9 left in February for 90.00. Corrected to 90.00, the last box is worth 0.00. Corrected to 200.00, one box backdated to January takes 110.00, so the 31 January statement has 9 boxes worth 90.00 and not 180.00. If all 10 had left, any correction downward stops the whole run until their W lines are changed or deleted.
7. **Having more stock can get an item refused.** With 0.625 KG of tea to the KG of a blend, and plenty of tea, 10 KG is refused as inexact if 0.5 KG came in ready-made.
8. **Giving a refusal again, unchanged, can complete it.** With an older line in SACK and a newer one in BOX, 1 BOX on 10 January is refused, and the sacks leave on the 20th. The next run completes it from the newer line, though the sacks were still there on the 10th.
9. **A kit may claim any origin.** One made only of Indian tea left as German.

Refusals are also slow if each asks for more than a product's whole stock, and that's spread over many lines. 10,000 of them against 100,000 lines took 37 s. I found no likely input that does this.

## 2027-01-09, a second review, of commit b06a690

No new bug. The one above is still there, and its input gives the same error.

### What was tried

The first review compared the program with a model. This one compared runs with each other, while the recipes grew between them.

- 6,000 histories, about 119,000 runs in all. Between runs came new innermost units, dated packs and kits, backdated declarations, and W lines rewritten in cartons. There was no panic, and no breach of rules 7, 9, 12 or 16 in NOTES.md.
- In those histories, shuffling the declarations and recipes changed nothing. Three periods in turn gave the same W lines and refusals as one run. A day's stock was the same from completed.txt as from the original files. Without `--until`, the results were those of d34ea5c, from before that option.
- `--out` and the other options in odd spellings: empty, joined, with a trailing slash, very long, not UTF-8, or through a link. Also a shared folder's permissions, and SIGINT, SIGTERM and SIGHUP at five moments each. The folder was always whole or absent.
- Files joined with a byte order mark between them, a 100 MB description, a million containers, 4.4 GB of comments through a pipe, and a 624 MB completed.txt given back.
- One item taking from 200,000 lines, 200,000 items taking from one line, 200,000 kits with dated packs, a kit with 1,000 revisions of 1,000 components, and 5,000 small refusals behind 195,000 emptied lines. None of these took over 5 s.

### For the owner to decide

README.md or NOTES.md allows each of these, and none is in the list above. Each was tried. The first two come from doing just what README.md says.

1. **A refusal can stay refused once it's corrected, since later declarations have taken its goods.** 10 boxes arrive on 5 January and 10 on 1 February. O1, for 10 on 10 January, is refused for a mistyped product, and O2 on 10 February takes January's line. Corrected and given with completed.txt, O1 is "10 BOX short", and the statement keeps 10 boxes that have left. Matched together, both are completed. The cure is to delete O2's W lines, but the reason doesn't mention O2.
2. **Acting on a warning about sizes can fail in the same way.** 10 cartons of 24 arrive in January, and 10 of 20 in February. O1 takes 10 cartons on 10 February as 200 boxes, with the warning. O2 then takes the 40 boxes that seem to be left on January's line, with none. Naming that line in O1 and matching it afresh gives "needs 240 BOX from I1 item 1, which has 200 BOX left".
3. **A warning about sizes is printed once, and saved nowhere.** No file has it, and the next run doesn't repeat it. With O1 alone, the statement keeps those 40 boxes and says nothing about them.
4. **A refusal is forgotten if refused.txt is left out of the next run.** The exit code is 0, and the statement counts its goods as remaining but no longer lists it. README.md's example gives refused.txt again, but its text asks only for "new or corrected" declarations.
5. **A dated kit recipe with a mistyped product is accepted, and the old recipe goes on.** With `from 2027-03-01 kit GFIT SET = 3 BOX TEA IN`, 2 GIFT on 5 March took 4 boxes and not 6, with no warning. The same slip in a dated pack stops the run.
6. **An item that names no line can take the line that another declaration names, even on the same day.** With 10 boxes on each of I1 and I2, O1 took I1's, and O2, which named I1, was refused. Within one declaration, both would be covered.
7. **On one day, IN-10 is older than IN-9,** since numbers are compared as text. So 10 boxes left at IN-10's 200.00, and not IN-9's 100.00.
