# Which Columns Decide Which

A full-screen terminal program for learning why one big table causes trouble. Edit a small sample and watch rules such as `product → price` appear and break. Confirm the ones that are meant, and it proposes smaller tables that store each fact once. Then try a split of your own, and see any false rows that rejoining it makes.

    stet build
    tmp/main                     # opens design.json, or starts it with an example of orders
    tmp/main --blank mine.json   # opens mine.json, or starts it with an empty table

## A first lesson
1. Move to the price in row 3, press Enter and then Backspace. `product → price` breaks, and rows 1 and 3 show why. Press Esc to put the price back.
2. Press Tab to reach the rules. Confirm `order → customer`, `customer → city` and `product → price` with Enter. Leave `price → product`, which is a coincidence.
3. Press 2 to see four smaller tables, which rejoin to the same seven rows.
4. Press p to copy them to your own split. Take `product` out of Table 1 and put `price` in, with Space. No row is false, but the program says that's only a guess.
5. Take `price` out again, and 11 false rows appear. Press s to save.

## Keys
The bottom of the screen lists the keys that work at the moment.

| Where | Keys |
|-|-|
| Anywhere | 1, 2 and 3 choose a screen. Tab changes panel. The arrows, Page Up, Page Down, Home and End move. u undoes, s saves and q quits. |
| Sample | Enter edits a cell or a column's name, and Backspace retypes it. a, c and d add, copy and delete a row. A and D add and delete a column. |
| Rules | Enter confirms a rule, or takes that back. w writes a rule that isn't listed. x clears broken guesses. |
| Your split | a and d add and delete a table. Space puts a column in or out. v shows the tables or the rejoined rows. p copies the proposal. |

## What's proved
- Whatever you've edited or undone, each rule that's listed as broken has two rows of the current sample that contradict it.
- A rule is listed as confirmed just if it's among the design's confirmed rules. All of those are listed, and one that isn't marked broken fits the sample.
- The proposal is worked out from confirmed rules alone. Rejoining it gives exactly the sample's distinct rows, and it would invent no row for any other sample that keeps the rules it used.
- Each false row that's found in your own split does come out of the rejoin, and isn't in the sample. Unless the rejoin is too large to list, none is missed. When a split's safety is called only a guess, it does rejoin exactly for this sample.

## What's only tested
- That the guesses are all of the shortest rules that fit the sample.
- That the proposed tables store each fact once, and which columns are their keys.
- That your own split is called safe for any sample just when the confirmed rules guarantee it.
- That no rejoined row is listed twice.
- Saving and opening, what each key does, and how the results above are worded and drawn.

The first four are compared with plain, slow versions on generated samples and rules. test/large.py runs the built program on 1,000 rows and on 40 columns. NOTES.md has the finer rules.
