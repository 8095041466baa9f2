# Notes

## Open questions about the spec
- **Is it all right that Esc and a later key count as Alt if both are pressed while the program is busy?** In a large sample, a command such as `a`, or finishing a cell, can take seconds. Keys wait in the terminal meanwhile, and then arrive together, however far apart they were pressed. Esc and then `u` is read as Alt-U, which does nothing. Reading it as two keys would let Alt-D delete a row again.

## Rules that must always hold
1. A rule is shown as broken only with two rows of my sample that contradict it.
2. A pattern stays labeled as a guess until I confirm it, however well it fits.
3. The proposed split relies only on rules that I confirmed.
4. Rejoining the proposed tables gives back exactly my distinct rows: none lost, none invented.
5. The proposed tables store each confirmed fact once.
6. When I try my own split, a row that's called false really comes out of the rejoin and isn't in my sample, and I'm never told that there are none when there are some.
7. A design that I saved comes back as I left it, and saving, under any name, never destroys a file without asking.
8. I'm told that my design is saved only when the file that's named on the top line was written with it.
9. At 80 by 24 or larger, I can read every character of any listed rule and of its reason.
10. A cell is marked and counted as a repeat just when an earlier row shares its fact.
11. The proposed tables have no repeats.
12. e changes only a cell and its copies, and never breaks a confirmed rule that decides their column.
13. A sample that starts from a CSV file has just the file's rows, in order, identical ones too. A file is never opened in part.
14. Opening a file, or refusing it, writes nothing.
15. However fast I type, no key is lost, and what I confirm, split or save has all that I typed.
16. Once I'm told that my file has changed, quitting asks first until I've saved.
17. At 80 by 24 or larger, the list of left-out columns never hides my split's count of repeats.

## Other rules
- A terminal of 80 by 24 has to do.
- The sample's size has no limit. 1,000 rows or 40 columns are quick. At 100,000 rows of six columns, each key on the split screens takes a few seconds at most, and twice the rows take about twice as long. It's accepted that the proposal takes about 4 seconds at 200 columns with 100 rules.
- Up to 1,000 rows, the rules follow every key in a cell. In a larger sample they're checked in the background, and may skip values. Until they catch up, the screen says "Checking the rules…", and all but the cell that's being typed shows the last value that was checked.
- However long the value, the rules catch up within three times a paste's wait, and a key that changes no text answers at once. Finishing a cell is the exception, since it waits for rules that are behind.
- A blank cell is a value, and equals any other blank, unlike SQL's NULL.
- Values are compared as text, so `2.5` isn't `2.50` and `pen` isn't `PEN`. Spaces at either end of a typed value are dropped. A paste goes into one cell, with a space for any line breaks or tabs inside it.
- For the Alt keys, a word is a run of letters, digits and underscores, and a file's name is a name too. Alt-Left and Alt-Right also move by a word. Esc twice together is two of Esc, since a terminal sends Alt-Esc the same way.
- Column names can't be blank, and can't differ only in case. A name that's left empty stays as it was.
- A rule has at least one column before its arrow, and one after it. So a column that never varies is guessed to follow from each other column.
- It takes two different rows to suggest a guess. A guess is marked untested if no two different rows agree in the columns before its arrow, and those are listed last.
- A guess isn't listed if it would still fit with a column less.
- Guesses are complete for up to 12 columns. In a wider table the search stops before any size of rule that has over 1,000 sets of columns to try, and the screen says so. Any rule can still be written by hand.
- A guess that breaks stays listed until it fits again, x is pressed, a column is deleted or the program ends.
- A confirmed rule that the sample contradicts stays confirmed, is shown as broken, and is left out of the proposal, and of the verdict on her own split, until the rows are mended. The proposal names it, and a verdict that finds no guarantee says that it counted only the rules that aren't broken.
- Deleting a column drops the confirmed rules that mention it, and takes it out of the learner's split.
- In the Why panel, the rule gets its room before the reason does. If anything is cut, the last cell has an ellipsis.
- When ? shows a rule or a repeat in full, "↑ more" and "↓ more" mark what's out of view.
- "Every character" in rule 9 means those that a terminal can show. A control character is drawn as `?`, and a character with no width or a run of spaces where a line wraps can't be seen.
- Two rows share a fact in a column when both have that column, and the other columns that both have and agree in decide it. Only confirmed rules that aren't broken count. A chain of them counts too, even by way of columns that neither row has.
- A cell is a repeat when an earlier row shares its fact. In the sample that's any row above, even an identical one. In a split it's a row above in the same table, or any row of a lower-numbered table.
- A repeat has a `*` before its value. The sample's title counts them, and the proposal gives that count first if it isn't 0.
- Once her split has a table, both of its views count its repeats by table, even if a column is left out. With no rule in use they ask her to confirm one. Any repeat turns a green verdict yellow. If no column is left out, they name the rules that only a join can check.
- ? on a repeat names the first row that shares its fact, and columns that decide it, with none to spare. On any other cell it does nothing. It's listed whenever the grid that she's in has a repeat.
- A cell's copies are the cells of its column, above or below, that share its fact, and their copies in turn. e fixes which they are when it's pressed, and changes them all as one step to undo. However she finishes, she's told how many cells changed, if several did.
- "Each fact once" means Boyce-Codd normal form, with no fact in two tables. That can spread one rule's columns over several tables, and the proposal says so when it does.
- When rules are in use and the proposal is one table, it says "Only identical rows repeat a fact" if the sample has repeats, and otherwise that the rules repeat no fact.
- The notes above the proposal take at most half of its panel. In both views of her own split, the list of left-out columns takes at most a third of the lines inside the panel, and the notes under the verdict at most half of the room that's left. One that's cut ends in an ellipsis, and a taller terminal shows more of it.
- A split that leaves out a column isn't rejoined.
- A rejoin adds one table at a time. It stops once a step has 10,000 more rows than the sample, even if later tables would discard them, and the screen says so. If it has found no false row by then and the confirmed rules don't guarantee the split, it gives no verdict, which can happen at a few hundred rows.
- There's no redo.
- A saved design is a JSON file with the sample, the confirmed rules, the proposal and the learner's split. The proposal in it is for readers, and is worked out again when the file is opened.
- Nothing is saved until the learner asks. With unsaved changes, q and Ctrl-C ask first. What's being typed counts, unless it's a name that would be refused. A second Ctrl-C, a signal or a closed terminal drops them.
- A file that isn't a design is refused and left alone, unless its name ends in `.csv`, in capitals or not. If the file has changed since it was opened or last saved, saving asks before it overwrites.
- Once a save finds the present file changed or gone, the design is unsaved until a save succeeds, whatever is undone. The file is also gone if its folder is, or if a folder or a pipe has its name. Any other failure, or declining to overwrite another file, leaves the mark as it was. The file isn't watched between saves.
- A CSV file's names and values are tidied as a paste is. A byte-order mark at its start and empty lines are skipped. A line of only spaces, commas or `""` isn't empty, and is a row.
- A CSV file is refused if it's missing, has no names, isn't UTF-8, has a name that a column can't have, has a row with too many or too few values, or has a stray or unclosed quote. A space outside a value's quotes makes them stray. A CR outside quotes with no LF after it is refused too. `--blank` changes nothing for a CSV file.
- A refusal gives the line where a bad row starts, where a stray quote or CR is, or where an unclosed quote opens. Empty lines and line breaks inside quotes count.
- A design from a CSV file is unsaved until it's first saved, whatever is undone. If a file already has its `.json` name, that file isn't opened, and s asks before it overwrites it, as S does.
- S asks for a file's name, on any screen and in the questions about outside changes and quitting. Spaces at either end are dropped, and Enter on an empty name does nothing. The name means what it would on the command line, and no folder is made. There's no shell, so `~` and `$HOME` aren't expanded. A folder, a pipe or a device is refused.
- S takes a name that ends in `.csv`, and writes a design there. A `.csv` file that holds a saved design opens as that design, under its own name.
- S asks before it overwrites any file that exists, but the present file's own name acts as s does. So does another spelling of it, or a symbolic link to it, and the top line then shows what she typed. A hard link is another file.
- After S has saved, the design belongs to the new file, the old one is left as it was, and undo still works. If it fails, or she cancels or declines, she's back on her screen and nothing has changed, unless it found her present file changed or gone.
- S from the question before quitting quits once it has saved, even if it had to ask about overwriting on the way, and only then.
- A name that's too long for the top line is cut at its end, with an ellipsis.
