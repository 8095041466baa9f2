# Notes

## Open questions about the spec
- **What if the sample contradicts a confirmed rule?** A split on it would invent rows. So the rule stays confirmed, is shown as broken, and is left out of the proposal, and of the verdict on her own split, until the rows are mended. The proposal names it, and a verdict that finds no guarantee says that it counted only the rules that aren't broken.
- **Is a blank cell a value?** Here it is, and it equals any other blank. SQL's NULL would behave differently.
- **What does "store each fact once" mean?** It's read as Boyce-Codd normal form, with no fact in two tables. That can spread one rule's columns over several tables, and the proposal says so when it does.
- **How large is a "small sample"?** There's no limit, and 1,000 rows or 40 columns are quick. But the proposal takes about 4 seconds at 20,000 rows, or at 200 columns with 100 rules, and her own split can get no verdict at a few hundred rows.
- **How small a terminal has to do?** At 80 by 24, with nine or more rows in the sample, the Why panel can end before it gives both values that break a long rule. It doesn't scroll. The two rows' numbers are always in the list.
- **Should there be a redo, or a "save as"?** There's neither. One u too many loses that edit, and if the file can't be written, as when its folder is missing, she has to put that right from outside the program.

## Rules that must always hold
1. A rule is shown as broken only with two rows of my sample that contradict it.
2. A pattern stays labeled as a guess until I confirm it, however well it fits.
3. The proposed split relies only on rules that I confirmed.
4. Rejoining the proposed tables gives back exactly my distinct rows: none lost, none invented.
5. The proposed tables store each confirmed fact once.
6. When I try my own split, a row that's called false really comes out of the rejoin and isn't in my sample, and I'm never told that there are none when there are some.
7. A design that I saved comes back as I left it, and saving never destroys a file without asking.

## Other rules
- Values are compared as text, so `2.5` isn't `2.50` and `pen` isn't `PEN`. Spaces at either end of a typed value are dropped. A paste goes into one cell, with a space for any line breaks or tabs inside it.
- Column names can't be blank, and can't differ only in case. A name that's left empty stays as it was.
- A rule has at least one column before its arrow, and one after it. So a column that never varies is guessed to follow from each other column.
- It takes two different rows to suggest a guess. A guess is marked untested if no two different rows agree in the columns before its arrow, and those are listed last.
- A guess isn't listed if it would still fit with a column less.
- Guesses are complete for up to 12 columns. In a wider table the search stops before any size of rule that has over 1,000 sets of columns to try, and the screen says so. Any rule can still be written by hand.
- A guess that breaks stays listed until it fits again, x is pressed, a column is deleted or the program ends.
- Deleting a column drops the confirmed rules that mention it, and takes it out of the learner's split.
- The notes above the proposal take at most half of its panel. A taller terminal shows more of them.
- A split that leaves out a column isn't rejoined.
- A rejoin adds one table at a time. It stops once a step has 10,000 more rows than the sample, even if later tables would discard them, and the screen says so. If it has found no false row by then and the confirmed rules don't guarantee the split, it gives no verdict.
- A saved design is a JSON file with the sample, the confirmed rules, the proposal and the learner's split. The proposal in it is for readers, and is worked out again when the file is opened.
- Nothing is saved until the learner asks. With unsaved changes, q and Ctrl-C ask first. What's being typed counts, unless it's a name that would be refused. A second Ctrl-C, a signal or a closed terminal drops them.
- A file that isn't a design is refused and left alone. If the file has changed since it was opened or last saved, saving asks before it overwrites.
