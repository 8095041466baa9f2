# Which Columns Decide Which

This is a full-screen terminal program for learning why one big table causes trouble. You edit a small sample, and watch rules such as `product → price` appear and break. When you confirm the ones that are meant, it marks each fact that's stored again, and proposes smaller tables that store each fact once. Then you can try a split of your own, and see any false rows that rejoining it makes.

## A first lesson
Build the program, and run it in a terminal of at least 80 by 24.

    stet build
    tmp/main

That opens `design.json`. Since you don't have one yet, it starts with an example of seven order lines.

1. Move to the price in row 3 with the arrows, and press Enter and then Backspace. `product → price` breaks, and rows 1 and 3 show why. Press Esc to put the price back.
2. Press Tab to reach the rules. Confirm `order → customer`, `customer → city` and `product → price`, by moving to each and pressing Enter. Leave `price → product`, which is a coincidence.
3. The sample now has 11 repeats, each with a `*`. Press Tab to go back to it, move to the city in row 7 and press ?. Row 1 already says where Ada lives. Press Esc to close that.
4. Ada is moving. Press e on that city, and replace Leeds with Hull. Four cells have to change for one fact, and Cleo stays in Leeds. Press Enter, and then u to undo it.
5. Press 2 to see four smaller tables, which have no repeats and rejoin to the same seven rows.
6. Press p to copy them to your own split. Put `city` in Table 1 with Space. No row is false, but the verdict turns yellow, since cities now repeat. Take it out again.
7. Take `product` out of Table 1 and put `price` in. No row is false, but the program says that's only a guess.
8. Take `price` out again, and 11 false rows appear. Press s to save, and q to quit.

To work on another design, name its file. `tmp/main --blank mine.json` opens `mine.json`, or starts it with an empty table if it doesn't exist.

## Rules and repeats
A **rule** such as `product → price` says that rows with the same product have the same price. One that fits the sample is only a **guess** until you confirm it. It's **broken** when two rows contradict it.

The confirmed rules that aren't broken are **in use**. Only they count toward the repeats, the proposal and the verdict on your own split. A confirmed rule that breaks stays confirmed, and is in use again once you mend the rows.

Two rows **share a fact** in a column when the other columns that both have, and agree in, decide it by the rules in use. A chain of rules counts too, even by way of columns that neither row has.

A cell is a **repeat** when an earlier row shares its fact. That's any row above it, even an identical one, or in a split also any row of a lower-numbered table. Each repeat has a `*`, and the sample's title counts them. A cell's **copies** are the cells above or below it that share its fact, and their copies in turn.

## Keys
The bottom of the screen lists the keys that work at the moment.

| Where | Keys |
|-|-|
| Anywhere | 1, 2 and 3 choose a screen. Tab changes panel. The arrows, Page Up, Page Down, Home and End move. u undoes, and there's no redo. s saves, S saves under another name and q quits. |
| Sample | Enter edits a cell or a column's name, and Backspace retypes it. e edits a cell together with its copies. ? explains a repeat. a, c and d add, copy and delete a row. A and D add and delete a column. |
| Rules | Enter confirms a rule, or takes that back. ? shows it in full with its reason, where the keys that move scroll it and Esc closes it. w writes any rule that isn't listed. x clears broken guesses. |
| Your split | a and d add and delete a table. Space puts a column in or out. v shows the tables or the rejoined rows, and ? explains a repeat in the tables. p copies the proposal. |
| While you type | Enter finishes, Tab goes on to the next column and Esc cancels. Keys such as e, S and ? are ordinary characters. Alt-B and Alt-F, or Alt-Left and Alt-Right, move by a word. Alt-Backspace and Alt-D delete one. |

Alt with a key is never a command. A terminal sends Alt-D as Esc and `d` together, so Esc and a key that arrive together count as Alt. A quarter of a second apart, they're two keys, unless the program is still busy with an earlier command and so gets them together.

## Saving
A design is saved as a JSON file, with your sample, your confirmed rules, the proposal and your own split. A file that isn't a design or a CSV file is refused, and left alone.

Nothing is saved until you ask. s saves in the file that's named on the top line. While that line says `(unsaved)`, q and Ctrl-C ask before they quit.

S asks for a file's name, and asks again before it overwrites another file. From then on, s saves there, and the old file is left as it was. S also works when you're asked about overwriting or quitting. It takes a name that ends in `.csv` too, but what it writes is a design and not CSV, and opens as a design under that name.

The program doesn't watch your file between saves. If a save finds that something else has changed or removed it, you're asked before anything is overwritten, and the design counts as unsaved until you've saved it.

## Starting from a CSV file
Save your spreadsheet as CSV in UTF-8, with the columns' names in the first row, and name that file on the command line. Its name has to end in `.csv`, in capitals or not. These commands make a small one and open it.

    cat > tmp/orders.csv <<'END'
    order,product,note
    1001,PEN,"Blue, fine"
    1002,RULER,"12"" long"
    END
    tmp/main tmp/orders.csv

Only commas separate values, so semicolons and tabs don't. A value that holds a comma, a line break or a quote goes in double quotes, with its own quotes doubled. Names and values lose the spaces at their ends, and line breaks and tabs inside them become a space.

The design from `orders.csv` is called `orders.json`, and is unsaved until you press s. That asks first if `orders.json` already exists. Open `orders.json` to carry on later, since `orders.csv` starts afresh each time.

If the file can't be read whole, the program says why, with the line of a bad row or quote, and exits with 1.

## Large samples
Up to 1,000 rows, the rules follow every key. In a larger sample they may skip values as you type, and the screen says `Checking the rules…` until they've caught up. Finishing a cell waits for that, so what you confirm, split or save has all that you typed.

In a large, wide sample any edit takes seconds, even an edit of the split, because each one searches for rules again. At 100,000 rows of 12 columns, the wait has been 7 to 9 seconds.

## Take care
- Undo keeps every step, which takes much memory in a large sample.
- A closed terminal, a signal or a second Ctrl-C drops unsaved work.
- A new design's file doesn't take its CSV file's permissions, so others may be able to read it.

## What's proved
`stet prove` proves the following for tables of any size. The proofs are about what the program works out, and stop short of how that's worded and drawn. They don't show that the program is quick, always finishes or never panics.

**Rules.** Whatever you've edited or undone, each rule that's listed as broken has two rows of the current sample that contradict it, and every other listed rule fits the sample. All of your confirmed rules are listed as confirmed, and no others are. Apart from undo, a rule becomes confirmed only when you confirm it, write it or open a file that has it. Deleting a column drops just the rules that mention it, and what's left of your rules and tables is about the same named columns as before. No other edit of the sample or the split changes the confirmed rules.

**Typing.** When you finish a cell, the sample has all the text that's in it, however far behind the rules were. Up to 1,000 rows, that's so after every key. A background check that ends after you've typed more changes nothing.

**Repeats.** A cell is found to be a repeat just when an earlier row shares its fact. Just those cells have an explanation, which names the first such row, and columns that both rows agree in and that decide the fact, with none to spare. e finds exactly the cell and its copies. Typing gives them one value, changes no other cell, and breaks no rule in use that decides their column.

**The proposal.** On the screen and in a saved file, it's worked out from all of the rules in use, and from no others. Rejoining it gives exactly the sample's distinct rows, and would for any sample that fits those rules. It has no repeats and stores each fact once, which means that every table is in Boyce-Codd normal form, and no fact is in two tables.

**Any split.** What's shown is worked out from the design as it stands. Each table has its piece of every row once, and a key with no column to spare. The rejoin lists no row twice, and misses none unless it says that it's too large. A row that's called false comes out of the rejoin and isn't in the sample, and each row that it's said to be made of supplies a piece of it. Your split is called safe for any sample just when the rules in use guarantee it, and it's only called exact for this sample if it is.

**Opening.** Opening a file, or refusing it, writes nothing. A saved design that opens has just the columns, rows, rules and split that are in its file. A CSV file opens only if all of it is standard CSV, with rows of one length. Once they're tidied, its first row gives the names, and the others give the sample in order, apart from empty lines. That design starts unsaved, with no confirmed rules and no split.

**Saving.** Only the step that saves changes a file. It writes the whole design that it's given, with the proposal, under just the name that it's given, and reports success only after the write has succeeded. Unless it's told to overwrite, it first checks that the file is as it was last seen, or that a new name is free. Once a save reports that your file has changed or gone, the design stays unsaved until a save succeeds. Any other failure leaves the name and the unsaved mark as they were, and no save changes the design or what you can undo.

## What's only tested
`stet test --scripts` tests the rest. It compares the guesses, the repeats and the screens with plain, slow versions on generated designs of five columns, and the proposal on nine.

**Rules and splits.** It's only tested that the example starts with no confirmed rules, that the guesses are all of the shortest rules that fit, and which of them are marked untested. The same goes for which rules only a join can check, that no proposed table is part of another, and that a rejoin stops early only when a step of it makes very many rows.

**Keys.** What each key does is only tested. That includes which rule it selects or writes, that each typed key reaches the cell, that e keeps to the same cells until you finish, and that Alt with a key is never a command. So is what Esc and undo put back, confirmed rules included.

**The screen.** All wording, marks, counts and colors are only tested. So is the layout at 80 by 24 or larger, where every visible character of a rule and its reason can be read, and the list of left-out columns leaves room for the count of repeats.

**Opening.** It's only tested which files are read as CSV, what their design is called, and that tidying changes nothing but spaces, tabs and line breaks. So are the reason and the line that are given for a bad file. That a good CSV file or a saved design is always accepted is only tested too, and for a design it depends on the columns' names staying different.

**Saving.** It's only tested that opening and saving are given the right file and design, and that their results reach the screen. Tests also check that nothing is saved or overwritten until you've agreed, that a save tells your own file from another, and that it's right when it reports yours changed or gone. They cover when quitting asks first, when a save goes on to quit, and that a crash or a power cut leaves the old design or the new.

**Speed.** The scripts in test/ run the built program on up to 100,000 rows, on wide tables and on a value of a million letters. They check that the waits grow in step with the rows, that typing stays quick, and that the rules catch up by themselves.

## What's checked as it runs
A file is checked as it's opened, and refused if it's neither a design nor a good CSV file. Whether something else has changed the file, or taken a new name, is checked just before each save, so another program's write in the moment after that check can still be lost.

NOTES.md has the finer rules, and AGENTS.md has a map of the code.
