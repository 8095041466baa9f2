# Reviews

## 2027-01-09, at d555896
One bug, which is about speed. I found no wrong answer and no panic. All of this was in the built program, at 80 by 24 unless it says otherwise.

### Bug: a large CSV file freezes the program for minutes at the proposal
**Input.** A 2.3 MB spreadsheet of 100,000 order lines. Open it, confirm nothing, and press 2.

    python3 -c 'print("order,customer,product,price"); [print(f"{100000+i},C{i%997},P{i%500},{i%500}.50") for i in range(100000)]' > orders.csv
    tmp/main orders.csv

**Right answer.** The proposal within a few seconds. With no rule confirmed it's the sample itself, and the file opens, with its guesses, in 0.4 s. Customers now start from their own spreadsheets, and NOTES.md says that the sample's size has no limit. It accepts about 4 seconds at 20,000 rows, and says nothing of minutes.

**What it did.** It stayed on screen 1 for three minutes, with no sign that it was working. Ctrl-C wasn't answered until the end, and a signal or a closed terminal drops unsaved work.

| Sample | Key | Wait |
|-|-|-|
| That file, at 20,000 rows | 2 | 5 s |
| at 50,000 rows | 2 | 37 s |
| at 100,000 rows | 2 | 178 s |
| 20,000 orders with the example's six columns and the lesson's three rules | 2 | 9 to 14 s |
| the same | then p | 21 to 23 s |
| the same | then Space, to put `city` in Table 1 | 10 s |
| 50,000 such orders | 2 | 100 s |

### For the owner to decide
I saw each of these. None breaks a rule in NOTES.md, but each could hurt a user.
1. **Should q ask once she's been told that her file has changed?** Save, let something else replace or delete the file, and press s and then Esc. The top line has no `(unsaved)`, and q quits without asking, though her design is now in no file.
2. **Should S refuse a name that ends in `.csv`?** This is the open question in NOTES.md. Open `orders.csv`, press S, type `orders.csv`, and press Enter and o. The customer's spreadsheet becomes JSON. The question before that is the usual one, and doesn't say that what's written won't be CSV.
3. **Should a closed terminal keep unsaved work?** After an edit, SIGHUP ends the program and nothing is kept.
4. **Should characters with no width be shown, or dropped?** A spreadsheet can bring them in unseen. With the rows `PEN,2.50` and `PEN,2.50` plus U+200B, `product → price` is broken because `price is "2.50" in one and "2.50" in the other`, even under ?.
5. **Should a refusal say which name is bad?** `a,b,,`, which a spreadsheet with spare columns writes, gets only `A column needs a name.` Two equal names aren't named either. In a wide file she has to hunt for them.
6. **Is it all right for a split to get no verdict at a few hundred rows?** Take the row (0, 0, 0), and (i, 0, 0), (0, i, 0) and (0, 0, i) for i from 1 to 150. Split into (a, c), (b, c) and (a, b), those 451 rows get `The rejoin is too large to check`.

### What I tried, with no fault
- **CSV text:** control characters, byte-order marks at the start and in the middle, two files joined, one column, only names, semicolons, and unclosed and stray quotes. Odd values came out the same from a file as from a paste.
- **Files:** 17 odd names, a folder, links to the CSV file and from its `.json` name, and `..` through a linked folder. A `.json` file that appeared, changed or vanished while the design was open. A design saved as `.csv` and opened again, and designs that were cut short or doubled.
- **Random use:** 600 CSV files of odd text, of which three were rightly refused for equal names. The rest were compared cell by cell, given 250 random keys, pastes and resizes, and then saved, opened and saved again to the same bytes.
- **Guesses:** their count matched a plain search on 25 random samples of 2 to 12 columns.
- **Wide samples:** 1,000 rows of 12, 40 and 80 columns, with about 40 confirmed rules. The split screens took about a second at most.
- Most of the first lesson in README.md.

I didn't reproduce another program's write in the moment after the check before a save, which README.md names as a gap.

## 2027-01-09, at a749665
A second look at the same code, where the review above didn't go. Its bug and its questions are still open. I found two more bugs, and no wrong answer or panic. All of this was in the built program, at 80 by 24 unless it says otherwise.

### Bug: typing one value into a large CSV file takes minutes
**Input.** A 3.5 MB spreadsheet of 100,000 order lines in 12 columns. Open it, move right to `note`, press Enter, and type the 39 characters of `Leave at the side door, 14 Station Road` at five a second.

    python3 -c 'import random; r=random.Random(1).randrange; print("order,customer,product,price,qty,discount,ship,pay,status,rep,channel,note"); [print(i//3, f"C{i//3%4999}", f"P{(p:=r(200))}", p%70, *[r(k) for k in (9,4,3,4,4,12,3,5)], sep=",") for i in range(100000)]' > orders.csv
    tmp/main orders.csv

**Right answer.** The value and its guesses within seconds of her last key, as when she pastes the same text. SPEC.md has rules found "as you type", and NOTES.md says that the sample's size has no limit.

**What it did.** It took over three and a half minutes to catch up with 8 seconds of typing. Even Left, which changes no text, takes seconds. This is on screen 1, so it isn't the freeze at the proposal.

| Rows of that file | Opening | Typing it | Pasting it | One Left in the cell |
|-|-|-|-|-|
| 1,000 | 0.04 s | keeps up | 0.05 s | 0.05 s |
| 20,000 | 1 s | 33 s | 0.7 s | 0.8 s |
| 100,000 | 7 s | 217 s | 6 s | 6 s |

### Bug: in a wide sample, the list of left-out columns hides her tables and their repeats
**Input.** Six rows of 40 columns, with names of about 24 characters. Press Tab and Enter to confirm the first guess. Press 3 and a, put the first three columns in Table 1 with Space and Right, and press v.

    python3 -c 'print(*[f"Customer order detail {i}" for i in range(1,41)], sep=","); [print(*[i//2]*39, i, sep=",") for i in range(6)]' > wide.csv
    tmp/main wide.csv

**Right answer.** Table 1 with its three rows, and `No repeats in these rows.` NOTES.md says that once her split has a table, both views count its repeats, "even if a column is left out", and that 80 by 24 has to do.

**What it did.** `Not in any table yet: …` fills the whole "Your tables" panel, with no count, no table and no mark that they're missing. With a second table, Tab and End bring nothing into view. At 80 by 40 it all shows. Shorter names do some of this too: with 40 such as `Ship Date` and `Billing City`, and five tables of one column, the tables' titles show but none of their rows.

### For the owner to decide
I saw each of these. They're numbered on from the list above.

7. **Should undo have a limit?** Each edit of a large sample takes memory that saving doesn't give back. Open the first review's file at 20,000 rows, and trim it by holding d. After 1,000 rows the program has grown from 17 MB to 3.5 GB. At 100,000 rows of 12 columns it's about 48 MB an edit. I didn't go on until memory ran out, which would lose unsaved work.
8. **Should Alt and a key do nothing in a cell?** It counts as Esc and then that key, so the shell's keys for words do harm. Alt-B drops what she has typed, and u can't bring it back. Alt-Backspace drops it and blanks the cell. Alt-D drops it and deletes the row, and no notice says that a row has gone, though u does bring the row back.
9. **Is it all right for the proposal's own rejoin to list only some of her rows?** Take the 1,000 rows (i, i mod 39, i mod 20, i mod 780) of `order`, `street`, `city` and `zip`, and confirm the textbook rules `street + city → zip` and `zip → city`. Screen 2 lists 550 rows, and says `The rejoin is too large to list in full, but it's exact.` NOTES.md allows that, but this is the screen that's meant to show that no row is lost.
10. **Should a design be as private as its CSV file?** From a file of mode 600, s wrote all of the customer's rows to a file of mode 644.
11. **Should a written rule stay listed once it's unconfirmed?** In the example, write `order + customer → city`, press Tab, and press Enter twice. The first Enter removes it from the list, so the second confirms `order + product → quantity` instead.

### What I tried, with no fault
- **The screens against a model of my own:** 500 random designs of 3 to 8 columns, each checked at the start and after three rounds of random edits and undos, with resizes down to 1 by 1. The counts of repeats, the number of marks in the sample, the verdicts, the counts of false rows and the rules that only a join can check all matched. Each saved proposal rejoined exactly, and had no table inside another.
- **Refusals:** 5,000 generated CSV files, of which 3,095 were bad, with mixed line endings, empty lines and breaks inside quotes. Just the bad ones were refused, each with the right line.
- **Many rules:** up to 150 confirmed rules, on up to 60 columns of a few rows, with chains and columns that decide each other. The proposal took about half a second at most. Short samples of up to 500 columns, with 157,659 guesses, were quick too.
- **Files:** a save that hits a limit on file size, a file that became a pipe while open, a locked file, a design with a field given twice, a design piped in, and reopening a saved design of 100,000 rows. A write by another program while a save was under way was noticed, five times out of five.
- **The terminal:** 6,000 arrows at once, other terminals' key codes, bytes that aren't UTF-8, a paste outside a cell, and Ctrl-Z in the middle of typing.
