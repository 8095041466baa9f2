# Notes

## Rules that must always hold
1. A rule is shown as broken only with two rows of my sample that contradict it.
2. A pattern stays labeled as a guess until I confirm it, however well it fits.
3. The proposed split relies only on rules that I confirmed.
4. Rejoining the proposed tables gives back exactly my distinct rows: none lost, none invented.
5. The proposed tables store each confirmed fact once, and have no repeats.
6. When I try my own split, a row that's called false really comes out of the rejoin and isn't in my sample, and I'm never told that there are none when there are some.
7. A cell is marked and counted as a repeat just when an earlier row shares its fact.
8. e changes only a cell and its copies, and never breaks a confirmed rule that decides their column.
9. However fast I type, no key is lost, and what I confirm, split or save has all that I typed.
10. A design that I saved comes back as I left it, and saving, under any name, never destroys a file without asking.
11. I'm told that my design is saved only when the file that's named on the top line was written with it. Once I'm told that my file has changed, quitting asks first until I've saved.
12. Opening a file, or refusing it, writes nothing, and a file is never opened in part. A sample that starts from a CSV file has just the file's rows, in order, identical ones too.
13. At 80 by 24 or larger, I can read every character of any listed rule and of its reason, and the list of left-out columns never hides my split's count of repeats.

## Other rules

### The sample
- Values are compared as text, so `2.5` isn't `2.50` and `pen` isn't `PEN`. A blank is a value, and equals any other blank, unlike SQL's NULL.
- A typed value loses the spaces at its ends, but one from a saved design keeps them until its text is changed. A paste goes into one cell, with a space for any line breaks or tabs inside it.
- Column names can't be blank, and can't differ only in case. A name that's left empty stays as it was.
- For the Alt keys, a word is a run of letters, digits and underscores. They work in a file's name too. Esc twice together is two of Esc, since a terminal sends Alt-Esc the same way.
- e fixes which cells are copies when it's pressed, and changes them all as one step to undo. However she finishes, she's told how many cells changed, if several did.

### Rules
- A rule has at least one column before its arrow, and one after it. So a column that never varies is guessed to follow from each other column.
- It takes two different rows to suggest a guess, and one isn't listed if it would still fit with a column less. It's marked untested, and listed last, if no two different rows agree in the columns before its arrow.
- Guesses are complete for up to 12 columns. In a wider table the search stops before any size of rule that has over 1,000 sets of columns to try, and the screen says so.
- A guess that breaks stays listed until it fits again, x is pressed, a column is deleted or the program ends. x isn't a step to undo.
- While a confirmed rule is broken, the proposal names it, and a verdict that finds no guarantee says that it counted only the rules that aren't broken.

### Splits
- The proposal first gives the sample's count of repeats, if that isn't 0. If it spreads a rule's columns over several tables, it says so. If rules are in use and it's one table, it says "Only identical rows repeat a fact" when the sample has repeats, and otherwise that the rules repeat no fact.
- Once her split has a table, both of its views count its repeats by table, or ask her to confirm a rule if none is in use. Any repeat turns a green verdict yellow.
- A split that leaves out a column still has its repeats counted, but isn't rejoined. For any other, both views name the rules that only a join can check.
- A rejoin adds one table at a time. It stops once a step has 10,000 more rows than the sample, even if later tables would discard them, and the screen says so. If it has found no false row by then and the confirmed rules don't guarantee the split, it gives no verdict, which can happen at a few hundred rows.

### The screen
- ? is listed whenever the grid that she's in has a repeat, and does nothing on any other cell. When it shows a rule or a repeat in full, "↑ more" and "↓ more" mark what's out of view.
- Text that's cut ends in an ellipsis, as a long file name on the top line does. In the Why panel, the rule gets its room before the reason does.
- The notes above the proposal take at most half of its panel. In both views of her own split, the list of left-out columns takes at most a third of the lines inside the panel, and the notes under the verdict at most half of the room that's left.
- "Every character" in rule 13 means those that a terminal can show. A control character is drawn as `?`, and a character with no width or a run of spaces where a line wraps can't be seen.

### Speed
- The sample's size has no limit. 1,000 rows or 40 columns are quick. At 100,000 rows of six columns, each key on the split screens takes a few seconds at most, and twice the rows take about twice as long. It's accepted that the proposal takes about 4 seconds at 200 columns with 100 rules.
- While the rules are behind her typing, all but the cell that's being typed shows the last value that was checked. However long the value, they catch up within three times a paste's wait. A key that changes no text answers at once, unless it finishes the cell.

### Files
- A saved design has the proposal only for its readers. That's worked out again when the file is opened.
- What's being typed counts as unsaved work, unless it's a name that would be refused. A design from a CSV file, or one whose file a save has found changed or gone, stays unsaved whatever is undone, until a save succeeds. A file is also gone if its folder is, or if a folder or a pipe has its name.
- The name that's given to S loses the spaces at its ends, and Enter on an empty one does nothing. It means what it would on the command line, but `~` and `$HOME` aren't expanded, and no folder is made. A folder, a pipe or a device is refused. The present file's own name acts as s does, and so does another spelling of it or a symbolic link to it, though the top line then shows what she typed. A hard link is another file.
- If S fails, or she cancels or declines, she's back on her screen and nothing has changed, unless it found her present file changed or gone.
- In the question before quitting, S quits once it has saved, even if it had to ask about overwriting on the way. s quits only if it saves without asking.
- In a CSV file, a byte-order mark at the start and empty lines are skipped. A line of only spaces, commas or `""` isn't empty, and is a row.
- A CSV file is refused, even with `--blank`, if it's missing, has no names, isn't UTF-8, or has a name that a column can't have. It's also refused for a row with too many or too few values, a stray or unclosed quote, or a CR outside quotes with no LF after it. A space outside a value's quotes makes them stray. The line that's given is where the row starts, where the stray quote or CR is, or where the unclosed quote opens, counting empty lines and line breaks inside quotes.
