# Which Columns Decide Which

A full-screen terminal program for learning why one big table causes trouble. Edit a small sample and watch rules such as `product → price` appear and break. Confirm the ones that are meant, and it marks each fact that's stored again, and proposes smaller tables that store each fact once. Then try a split of your own, and see any false rows that rejoining it makes.

    stet build
    tmp/main                     # opens design.json, or starts it with an example of orders
    tmp/main --blank mine.json   # opens mine.json, or starts it with an empty table
    tmp/main orders.csv          # starts a new design from a CSV file

## A first lesson
1. Move to the price in row 3, press Enter and then Backspace. `product → price` breaks, and rows 1 and 3 show why. Press Esc to put the price back.
2. Press Tab to reach the rules. Confirm `order → customer`, `customer → city` and `product → price` with Enter. Leave `price → product`, which is a coincidence.
3. The sample now has 11 repeats, each with a `*`. Press Tab to go back to it, move to the city in row 7 and press ?. Row 1 already says where Ada lives. Press Esc to close that.
4. Ada is moving. Press e on that city, and replace Leeds with Hull. Four cells have to change for one fact, and Cleo stays in Leeds. Press Enter, and then u to undo it.
5. Press 2 to see four smaller tables, which have no repeats and rejoin to the same seven rows.
6. Press p to copy them to your own split. Put `city` in Table 1 with Space. No row is false, but the verdict turns yellow, since cities now repeat. Take it out again.
7. Take `product` out of Table 1 and put `price` in. No row is false, but the program says that's only a guess.
8. Take `price` out again, and 11 false rows appear. Press s to save.

## Starting from a CSV file
Save the spreadsheet as CSV in UTF-8, with the columns' names in the first row, and name that file on the command line. Its name has to end in `.csv`, in capitals or not.

    order,product,note
    1001,PEN,"Blue, fine"
    1002,RULER,"12"" long"

Only commas separate values, so semicolons and tabs don't. A value that holds a comma, a line break or a quote goes in double quotes, with its own quotes doubled. Names and values lose the spaces at their ends, and line breaks and tabs inside them become a space.

The design from `orders.csv` is called `orders.json`, and is unsaved until you press s. That asks first if `orders.json` already exists. Open `orders.json` to carry on later, since `orders.csv` starts afresh each time.

If the file can't be read whole, the program says why, with the line of a bad row or quote, and exits with 1.

## Keys
The bottom of the screen lists the keys that work at the moment.

| Where | Keys |
|-|-|
| Anywhere | 1, 2 and 3 choose a screen. Tab changes panel. The arrows, Page Up, Page Down, Home and End move. u undoes, s saves, S saves under another name and q quits. |
| Sample | Enter edits a cell or a column's name, and Backspace retypes it. e edits a cell together with its copies. ? explains a repeat. a, c and d add, copy and delete a row. A and D add and delete a column. |
| Rules | Enter confirms a rule, or takes that back. ? shows it in full with its reason, where the keys that move scroll it and Esc closes it. w writes a rule that isn't listed. x clears broken guesses. |
| Your split | a and d add and delete a table. Space puts a column in or out. v shows the tables or the rejoined rows, and ? explains a repeat in the tables. p copies the proposal. |

Two rows share a fact in a column when the other columns that both have and agree in decide it, by confirmed rules that aren't broken. A cell is a repeat when a row above it, or in a lower-numbered table, shares its fact. Its copies are the cells above or below that share its fact, and their copies in turn.

S asks for a file's name, and asks again if that file exists. From then on, s saves there. S also works when you're asked about overwriting or quitting. In a cell or a name, e, S and ? are ordinary characters.

## What's proved
These hold for tables of any size. They're about what the program works out for the screen and the file, and stop short of how that's worded and drawn. They don't show that the program always finishes, or never panics.

**Rules**
- Whatever you've edited or undone, each rule that's listed as broken has two rows of the current sample that contradict it. Every other listed rule fits the sample, whether it's confirmed or a guess.
- A rule is listed as confirmed just if it's among the design's confirmed rules, and all of those are listed.
- Only three things confirm a rule: confirming the selected one, confirming one that you wrote, and opening a file that has it. Each confirms no other. Undo can bring back a rule that was confirmed before, and that's only tested.
- Deleting a column drops just the rules that mention it. The other rules, and your own tables, keep the same named columns. No other edit of the sample or of your split changes the confirmed rules.

**Repeats**
- The cells that are worked out as repeats, in the sample as it stands and in your own split, are just those whose fact an earlier row shares.
- A cell has an explanation just if it's a repeat. That has the first row that shares the fact, and columns that the two rows agree in and that decide it, with none to spare.
- The cells that are found for e are the one under the cursor and all of its copies, and no others. Typing gives those one value, and leaves every other cell as it was. Doing that breaks no confirmed rule that decides their column.

**The proposal,** on the screen and in a saved file
- It's worked out from all the confirmed rules that the sample keeps, and from no others.
- Rejoining it gives exactly the sample's distinct rows, and would for any other sample that keeps those rules.
- It stores each fact once. Every table is in Boyce-Codd normal form, and no fact is in two tables. A table that has all of a rule's columns has just one row for each value of the columns before the arrow.
- Its tables have no repeats.

**Any split,** proposed or your own
- What's shown is worked out from the design as it stands.
- Each smaller table has its piece of every row, once, and nothing else. The columns that are worked out as its key decide all of it, with none to spare.
- A row that's called false does come out of the rejoin, and isn't in the sample. Each row that it's said to be made of supplies one table's piece of it. No rejoined row is listed twice, and unless the rejoin stopped early, none is missed.
- Your own split is called safe for any sample just when the confirmed rules that the sample keeps guarantee it. If it's called safe, or its safety is called only a guess, it does rejoin exactly for this sample, however large the rejoin.

**Files**
- The text that's saved has your columns, rows, confirmed rules and split, and the proposal. A saved design that opens has just the columns, rows, rules and split that its file names.
- A design from a CSV file has the first row as its names, and just the other rows as its sample, each tidied, in order, identical ones too. The file is never opened in part: all of it has to be standard CSV, with rows of one length. The design starts unsaved, with no confirmed rules and no split.
- Opening a file, or refusing it, writes nothing.
- Saving is the only way that the program changes a file. It reports success only after a write has succeeded. Unless it's told to overwrite, it writes only through the library's check that the file is as it was last seen.
- Saving under another name writes only there. Unless it's told to overwrite, the check is that no file is there, or, if the name was found to be the present file's, that it's as it was last seen. Finding that is only tested.
- When the screen is told that a save didn't succeed, it keeps the file's name and the unsaved mark. Whatever it's told, the design and what can be undone stay as they were.

## What's only tested
- That the guesses are all of the shortest rules that fit the sample, and which of them are untested.
- That no proposed table is part of another, and which rules only a join can check.
- That the marks and the counts on the screen are those of the repeats that were worked out, and that the verdict's color follows them.
- That e keeps to the same cells until you finish, and that Esc or one undo puts them all back.
- That a rejoin stops early only when a step of it makes very many rows.
- That a saved file is always accepted when it's opened, and so comes back as it was. That depends on the columns' names staying different.
- Which files are read as CSV, the name that their design takes, and that their cells are tidied as a paste is. That a good CSV file is accepted, and the reason and line that are given for a bad one.
- That a design from a CSV file asks before it overwrites a file of its name.
- That saving is only told to overwrite after you've been asked, and that a crash or a power cut leaves the old design or the new.
- That the screen is told each save's real result, that the name on the top line is that of the file which was written, and that S quits only from the question before quitting, once it has saved.
- That quitting asks first if anything is unsaved, and what undo takes back.
- That every visible character of a rule and its reason can be read at 80 by 24 or larger.
- What each key does, including which rule it selects or writes, and how all of the results are worded, marked and drawn.

The guesses, the repeats and the screens are compared with plain, slow versions on generated designs of five columns, and the proposal on nine. test/large.py runs the built program on 1,000 rows, on 40 columns, on a value of a million letters and on a CSV file of 20,000 rows. NOTES.md has the finer rules.

## What's checked as it runs
A file is checked as it's opened, and refused if it's neither a design nor a good CSV file. Whether something else has changed the file, or taken a new name, is checked just before each save, so another program's write in the moment after that check can still be lost.
