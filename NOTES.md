# Notes

## Open questions about the spec
- **What if the sample contradicts a confirmed rule?** A split on it would invent rows. So the rule stays confirmed, is shown as broken, and is left out of the proposal until the rows are mended.
- **Is a blank cell a value?** Here it is, and it equals any other blank. SQL's NULL would behave differently.
- **What does "store each fact once" mean?** It's read as Boyce-Codd normal form. That can spread one rule's columns over several tables, and the proposal says so when it does.

## Rules that must always hold
1. A rule is shown as broken only with two rows of my sample that contradict it.
2. A pattern stays labeled as a guess until I confirm it, however well it fits.
3. The proposed split relies only on rules that I confirmed.
4. Rejoining the proposed tables gives back exactly my distinct rows: none lost, none invented.
5. The proposed tables store each confirmed fact once.
6. When I try my own split, a row that's called false really comes out of the rejoin and isn't in my sample, and I'm never told that there are none when there are some.
7. A design that I saved comes back as I left it, and saving never destroys a file without asking.
