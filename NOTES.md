# Notes

## Rules that must always hold
1. No two calls in a printed vocabulary, or on a sheet, can be mixed up under the graph that I gave.
   That goes for kept calls as well as new ones.
2. No safe vocabulary is larger than a printed ceiling, or than one that's called the largest. None
   with my kept calls has more room than a printed bound, or than "proved the most".
3. I'm told that pairs beat singles, or that they can't, only if that's certain.
4. I never get fewer pairs than I'd get by combining the printed singles myself.
5. A product of a few dozen calls is solved exactly in seconds, so five syllables in a ring give two
   singles and five pairs. On one of a few thousand, the search stops within its budget, and I get
   the best that it found.
6. The graph that's searched is the one in my text. No part of a word is dropped as a comment: I get
   the whole word as a syllable, or a refusal. Which of the three apostrophes I type changes only how
   my calls are spelled.
7. A report's names and counts are those of the calls that were checked.
8. A graph is refused for its size just if it has more than 6000 syllables.
9. A kept call is never changed, dropped or moved to another good. A printed sheet, given back as
   GOODS with the same list, is accepted and keeps every call, own names included. The exception is
   an older sheet with a name that's now refused.
10. At any budget, no good goes without while some call of the sheet's length could simply be added.
11. With no call kept, a sheet's vocabulary is at least as large as `read` finds at the same budget.
12. Goods' names change the calls only on a sheet of singles where a good that needs a call is named
    for a syllable. They never change the choice between singles and pairs. Beside kept calls, they
    never cost room or leave more goods without, at any budget.
13. If a new sheet of pairs has proved room, and I type no calls, it keeps that room, less the goods
    added, however often I give it back with the same list and budget.

## Other rules
### Reading the list and the goods
- A letter is whatever Unicode calls one, apart from the apostrophe U+02BC. So ʻ (U+02BB) or the tone
  mark ˇ (U+02C7) can be a syllable by itself.
- The letter ŉ (U+0149) is the same as 'n, since its capital is an apostrophe and N.
- A line ends with LF or CR LF. Any other line break, such as a lone CR, is refused, even in a
  comment. But a line of GOODS that's only white space, such as a form feed or a lone CR, is blank.
- A list may start with up to two byte-order marks, and GOODS with one.
- A call has no spaces inside it, and nothing after it, so `cod - dab` and `cod # old` are malformed.
- When a name is checked for tabs, or compared with another or with a syllable, any white space at
  its ends is ignored, even a no-break space.
- A refusal of GOODS names the file, and lists faults in the order of its lines. It gives only the
  first fault in each call, and nothing more about a line that has a bad line break.
- A kept call that's refused for a clash still counts as an earlier one for the lines below it. A
  clash is reported with the list's first spelling of each syllable.

### Searching
- The same input and options give the same report on any machine.
- The singles may use half of the budget, and the pairs get all that's left. A sheet that keeps
  singles gives them the whole budget. If a good could be given its own name there, the searches
  around the names get a second budget, and what's left of the first.
- The budget covers the searches and setting them up, at fixed prices that don't depend on how fast
  the code is. Branch and bound may explore some nodes ahead of those it has paid for, but it never
  uses one that it can't pay for.
- The budget doesn't cover reading, simplifying, the first greedy answer, swapping own names into a
  vocabulary, the final check or printing. So a budget of 0 still gives safe calls. Work outside the
  budget isn't always in proportion to the text, as the first of README.md's slow lists shows.
- When the kept pairs all belong to a new sheet's vocabulary, and that isn't proved the largest, the
  bound is the lower of that vocabulary's and the one from the search around the kept pairs.
