# Reviews

## 2027-01-09, at d555896
One bug, which is about speed. I found no wrong answer and no panic. All of this was in the built program, at 80 by 24 unless it says otherwise.

### Bug: a large CSV file freezes the program for minutes at the proposal
**Input.** A 2.3 MB spreadsheet of 100,000 order lines. Open it, confirm nothing, and press 2.

    python3 -c 'print("order,customer,product,price"); [print(f"{100000+i},C{i%997},P{i%500},{i%500}.50") for i in range(100000)]' > orders.csv
    tmp/main orders.csv

**Right answer.** The proposal within a few seconds. With no rule confirmed it's the sample itself, and the file opens, with its guesses, in 0.4 s. Customers now start from their own spreadsheets, and NOTES.md says that the sample's size has no limit. It accepts about 4 seconds at 20,000 rows, and says nothing of minutes.

**What it did.** It stayed on screen 1 for three minutes, with no sign that it was working. Ctrl-C wasn't answered until the end, and a signal or a closed terminal drops unsaved work.

| Sample | Key | Wait |
|-|-|-|
| That file, at 20,000 rows | 2 | 5 s |
| at 50,000 rows | 2 | 37 s |
| at 100,000 rows | 2 | 178 s |
| 20,000 orders with the example's six columns and the lesson's three rules | 2 | 9 to 14 s |
| the same | then p | 21 to 23 s |
| the same | then Space, to put `city` in Table 1 | 10 s |
| 50,000 such orders | 2 | 100 s |

### For the owner to decide
I saw each of these. None breaks a rule in NOTES.md, but each could hurt a user.
1. **Should q ask once she's been told that her file has changed?** Save, let something else replace or delete the file, and press s and then Esc. The top line has no `(unsaved)`, and q quits without asking, though her design is now in no file.
2. **Should S refuse a name that ends in `.csv`?** This is the open question in NOTES.md. Open `orders.csv`, press S, type `orders.csv`, and press Enter and o. The customer's spreadsheet becomes JSON. The question before that is the usual one, and doesn't say that what's written won't be CSV.
3. **Should a closed terminal keep unsaved work?** After an edit, SIGHUP ends the program and nothing is kept.
4. **Should characters with no width be shown, or dropped?** A spreadsheet can bring them in unseen. With the rows `PEN,2.50` and `PEN,2.50` plus U+200B, `product → price` is broken because `price is "2.50" in one and "2.50" in the other`, even under ?.
5. **Should a refusal say which name is bad?** `a,b,,`, which a spreadsheet with spare columns writes, gets only `A column needs a name.` Two equal names aren't named either. In a wide file she has to hunt for them.
6. **Is it all right for a split to get no verdict at a few hundred rows?** Take the row (0, 0, 0), and (i, 0, 0), (0, i, 0) and (0, 0, i) for i from 1 to 150. Split into (a, c), (b, c) and (a, b), those 451 rows get `The rejoin is too large to check`.

### What I tried, with no fault
- **CSV text:** control characters, byte-order marks at the start and in the middle, two files joined, one column, only names, semicolons, and unclosed and stray quotes. Odd values came out the same from a file as from a paste.
- **Files:** 17 odd names, a folder, links to the CSV file and from its `.json` name, and `..` through a linked folder. A `.json` file that appeared, changed or vanished while the design was open. A design saved as `.csv` and opened again, and designs that were cut short or doubled.
- **Random use:** 600 CSV files of odd text, of which three were rightly refused for equal names. The rest were compared cell by cell, given 250 random keys, pastes and resizes, and then saved, opened and saved again to the same bytes.
- **Guesses:** their count matched a plain search on 25 random samples of 2 to 12 columns.
- **Wide samples:** 1,000 rows of 12, 40 and 80 columns, with about 40 confirmed rules. The split screens took about a second at most.
- Most of the first lesson in README.md.

I didn't reproduce another program's write in the moment after the check before a save, which README.md names as a gap.
