# Notes

## Open questions
- **Is a line of GOODS with only a form feed or a lone CR blank, or a bad line ending?** The ticket
  says that white space of any kind is blank, and such a line can't hide a good, so it's skipped.

## Rules that must always hold
1. No two calls in a printed vocabulary can be mixed up, under the graph that I gave.
2. A vocabulary is called the largest only if there's no larger one.
3. I'm told that pairs beat singles, or that they can't, only if that's certain.
4. I never get fewer pairs than I'd get by combining the printed singles myself.
5. Five syllables confused in a ring give two singles and five pairs.
6. A product of a few dozen calls is solved exactly in seconds. On one of a few thousand, the search
   stops within its budget, and I get the best that it found.
7. No safe vocabulary is larger than a printed ceiling.
8. The graph that's searched is the one in my text, and the report's names and counts are those of
   the calls that were checked.
9. No part of a word is ever dropped as a comment. I get the whole word as a syllable, or a refusal.
10. Which of the three apostrophes I type never changes the calls that I get, only how they're
    spelled.
11. A graph is refused for its size just if it has more than 6000 syllables.
12. No two calls on a sheet, kept or new, can be mixed up.
13. A kept call is never changed, dropped or moved to another good. A printed sheet, given back as
    GOODS with the same list, is accepted and keeps every call. The exception is an older sheet
    with a name that's now refused.
14. No safe vocabulary with my kept calls has more room than a printed bound, or than "proved the
    most".
15. At any budget, no good goes without while some call of the sheet's length could simply be added.
16. With no call kept, a sheet's vocabulary is at least as large as `read` finds at the same budget.
17. A good that was given its own name still has it when I give the sheet back with the same list.
18. Goods' names make no difference to the calls on a sheet of pairs, to the choice between singles
    and pairs, or to a sheet on which no good that needs a call is named for a syllable.
19. Beside kept calls, goods' names never cost room or leave more goods without, at any budget.
20. If a new sheet of pairs has proved room, and I type no calls, it keeps that room, less the goods
    added, however often I give it back with the same list and budget.

## Other rules
- Sounding alike goes both ways, and isn't passed on: "ba pa" and "pa ta" don't confuse ba with ta.
- Calls have one syllable or two. Singles and pairs are separate vocabularies, and a single is never
  compared with a pair.
- A ring is searched like any other graph, so a large odd one can end "Undecided".
- A syllable is made of letters, accents, digits and the three apostrophes. Any other character is
  refused, with its line number, and so is input that has no syllables.
- A letter is whatever Unicode calls one, apart from the apostrophe U+02BC. So ʻ (U+02BB) or the tone
  mark ˇ (U+02C7) can be a syllable by itself.
- A line ends with LF or CR LF. Any other line break, such as a lone CR, is refused, even in a
  comment. The exception is a line of GOODS that's only white space.
- The letter ŉ (U+0149) is the same as 'n, since its capital is an apostrophe and N.
- The same input and options give the same report on any machine.
- The singles may use half of the budget, and the pairs get all that's left. A sheet that keeps
  singles gives them the whole budget. If a good could be given its own name there, the searches
  around the names get a second budget, and what's left of the first.
- The budget covers the searches and setting them up, at fixed prices that don't depend on how fast
  the code is. Branch and bound may explore some nodes ahead of those it has paid for, but it never
  uses one that it can't pay for.
- The budget doesn't cover reading, simplifying, the first greedy answer, swapping own names into a
  vocabulary, the final check or printing. So a budget of 0 still gives safe calls. On thousands of
  syllables that work takes seconds, about in proportion to the text that's read and printed.
- A larger budget starts its search afresh, so it can end with fewer calls than a smaller one did.
  Losses near a tenth have been seen.
- A refusal of GOODS names the file, and lists every fault in it, in the order of its lines. A kept
  call that's refused for a clash still counts as an earlier one for the lines below it.
- A clash is reported with the list's first spelling of each syllable.
- A call has no spaces inside it, and nothing after it, so `cod - dab` and `cod # old` are malformed.
- When a name is checked for tabs, or compared with another or with a syllable, any white space at
  its ends is ignored, even a no-break space.
- Where own names can't all be given under rules 12, 16 and 19, they're tried in the list's order,
  so that the order of the goods doesn't matter.
- A name is only given once a vocabulary with it has been found that meets rule 16 or 19. So a
  search that runs out of budget can pass over a name that a longer one would give.
- When the kept pairs all belong to a new sheet's vocabulary, and that isn't proved the largest, the
  bound is the lower of that vocabulary's and the one from the search around the kept pairs.
