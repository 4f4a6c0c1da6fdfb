# Unmistakable Market Calls
`calls` takes a graph of syllables that sound alike across a noisy square, and coins as many calls as
it can that no listener could mix up. It finds calls of one syllable and of two, and says whether the
pairs beat simply combining the best singles.

    stet build -o tmp/calls
    tmp/calls ring 5                        # five syllables in a ring: two singles, five pairs
    tmp/calls random 12 --alike 40 --seed 3 # any two syllables sound alike with a 40% chance
    tmp/calls ring 61 --budget 1000         # search for at most 1,000 million steps
    tmp/calls read fish-market.txt          # or leave out the file, to read standard input

The last of those lists what sounds like what, and then prints:

    Singles: 4, proved the largest vocabulary
      cod   dab   eel   hake

    Pairs: 17, proved the largest vocabulary
      cod-dog    cod-eel    cod-hake   cob-crab   crab-cod   dab-dab    dab-eel
      dab-hake   dog-cob    eel-cod    eel-dab    eel-eel    eel-hake   hake-cod
      hake-dab   hake-eel   hake-hake

    Combining the best singles gives 4 x 4 = 16, and pairs give 17.
    Pairs beat singles.

Each line of the input lists syllables that all sound like one another, with spaces between them. A
syllable that's never confused goes on a line by itself. `#` starts a comment at the start of a line,
or after a space or tab. One that's stuck to a word, as in `c#`, is refused. So is a syllable with no
letter or digit, such as a lone accent or any of the three apostrophes.

Spellings are one syllable if they differ only in case, in how an accent was typed, or in which of the
apostrophes ' (U+0027), ’ (U+2019) and ʼ (U+02BC) they use. The report keeps the first spelling. ka
and k'a are two syllables, ʻ (U+02BB) is a letter of its own, and ‘ (U+2018) is refused. Case follows
Unicode's default rules, so the Turkish KIZ is the same syllable as kiz, and not as kız.

**Spell each syllable one way.** No other look-alikes are merged or refused, since some alphabets tell
them apart. If you write both ga and the phonetic ɡa (U+0261), you can get both as calls.

A graph may have at most 6000 different syllables, whether it's read or invented, and a larger one is
refused before any search. A run at the limit can be costly: 6000 syllables that are never confused
give 36 million pairs, which take about 8 seconds and 2.2 GB, or more if their spellings are long.

A vocabulary is either "proved the largest", or "the best found within the budget", with a ceiling
that no vocabulary can pass. The verdict is "Undecided" if a longer search could change it. The
default budget of 5,000 million steps takes about half a second on four cores with AVX-512, and a
few seconds if a cluster has more than 124 syllables. Products of up to 100 calls are usually
settled in milliseconds. A ring of 61, whose product has 3,721 calls, gets 913 pairs of a possible
915.

The exit code is 2 for a bad command line or bad input, and 3 if the report couldn't be written. A
closed pipe, as with `| head`, ends it quietly with 141.

## Assigning calls to goods
`assign GOODS [FILE]` reads a list of syllables as `read` does, and takes `--budget` too. GOODS has a
good on each line, with `=` and its call if customers already know one:

    cod
    smoked eel = cod-dab
    crab

For those, `tmp/calls assign goods.txt fish-market.txt` prints this sheet:

    cod = cod-eel
    smoked eel = cod-dab
    crab = cod-hake
    # Pairs: 1 kept, 2 new, 0 without a call.
    # Room for 14 more, proved the most.

Kept calls stay as they are. The others come from the largest safe vocabulary that's found around
them, in the order of the list's syllables. If that isn't proved the largest, the last line also says
how many more could fit at most. A good is printed alone if the calls ran out, and the exit code is
then 1. To add goods later, add their lines to the sheet and give it back as GOODS. Save the new
sheet under another name, since a shell's `>` empties a file before it's read.

When the kept pairs all belong to the vocabulary of pairs that the list gets with none kept, at the
same budget, the sheet uses that vocabulary unless it finds a larger one. If that vocabulary is proved
the largest, the room is "proved the most". So if a new sheet of pairs has proved room, it keeps that
room, less the goods that you add, for as long as you type no calls and use the same list and budget.
**Other sheets, even proved ones, can come back with less room.** Losses near a tenth have been seen.

A sheet is all singles or all pairs, as the kept calls are. With none kept, it's singles if those
found are enough, and otherwise pairs. Blank lines and lines that begin with `#` are skipped, and any
other `#` is ordinary text. A line that's only white space of any kind is blank, and such a name is
empty. GOODS is refused, with the number of each line at fault, for an empty or repeated name, a
malformed call, an unlisted syllable, calls of both lengths, or a kept call that can be mixed up with
an earlier one.

It's also refused, even if it's a sheet that was printed earlier, for a name that contains a tab, the
full-width ＝ (U+FF1D), a zero-width space (U+200B) or U+FEFF. Tabs around a name or a call are fine,
and so are a byte-order mark that starts the file, and any of the four in a comment. **Other
look-alikes aren't caught.** With the small ﹦ (U+FE66), `bream﹦cod` is all one name, and another good
can get cod.

### Crying a good by its own name
On a sheet of singles, a good that needs a call gets the syllable that it's named for, wherever it
stands in the file. The whole name has to be the syllable, in any of its spellings, so `EEL` is named
for eel, and `smoked eel` isn't. The vocabulary is built around those names, and the other goods take
its remaining calls in order. With the fish market's list, the goods Meal, sole and COB get:

    Meal = meal
    sole = dab
    COB = cob
    # Singles: 0 kept, 3 new, 0 without a call.
    # Room for 1 more, proved the most.

Names make no difference to a sheet of pairs, or to the choice between singles and pairs. A good is
treated like any other, without a warning, if its name:
- is a kept call, or can be mixed up with one.
- can be mixed up with another own name that's given. The syllable that's first in the list wins.
- would cost room, as far as the search can tell within its budget. With no call kept, that means
  fewer singles than `read` finds. Beside kept calls, it means fewer than the same sheet would have
  without names. To have it anyway, type it as a kept call, as in `cob = cob`.

Names are tried in the list's order, so one can be passed over for what it would cost beside an
earlier one.

### Time and memory
**A sheet with kept calls may spend up to twice its budget.** With singles, it searches without the
goods' names and then around them. With pairs, it searches as if none were kept and then around them.

Thousands of goods on 200 syllables take up to about 5 seconds at the default budget. Pairs from 6000
syllables that are seldom or never confused take about 5 seconds and 2.2 GB, or up to 9 seconds with
kept pairs. Thousands of own names on 6000 syllables have taken up to 8 seconds.

## How it searches
| File in src/ | What it does |
|-|-|
| clusters.stet | Drops syllables that are never needed, and splits the rest into separate problems |
| cover.stet | Sets a ceiling from cliques. A vocabulary that reaches it is the largest |
| exact.stet | Branch and bound over bit sets, which proves its answer if it finishes |
| forks.stet, ledger.stet | Let it explore ahead, and still pay for its nodes in depth-first order |
| batch.stet, together.stet, patchwork.stet | Find its cliques for 512 nodes at once, or by patching the last node's |
| clashes.stet, sets.stet, transpose.stet | Order its calls, and hold them in bit sets |
| anneal.stet | Four random walks, for products that are too large to finish |
| sprint.stet, grid.stet, dice.stet | Make the same moves with vectors, on up to 124 syllables |
| coin.stet | Runs those, and shares the budget between them |
| vocabulary.stet | Checks the result against the original graph |
| goods.stet | Reads the goods, and refuses kept calls that clash |
| room.stet, blocks.stet | Search for the calls that can join the kept ones |
| own_names.stet | Builds the singles around the syllables that goods are named for |
| roster.stet, sheet.stet | Check those against the original graph, fill any gaps, and give them out |
| ceiling.stet, adding_up.stet, division.stet, rival.stet | Say what a ceiling means, and prove why each shortcut keeps it. None of this runs |

`PROGRAM=tmp/calls test/load.py` times a batch of 37 graphs. It takes 6 to 9 seconds, and no run
needs more than about 7 MB. test/thousands.py times graphs of thousands of syllables, and
test/limit.py the refusals of larger ones. slow/memory.py, which is run by hand in the same way,
checks the memory of both. test/orders.py times long chains, with their syllables in several orders.

## What's proved, and what's tested
The proofs say that a printed report or sheet is right. They don't say that every run gets as far as
printing one, or how long it takes. A vocabulary is *safe* if no two of its calls can be mixed up.

**Proved of the list.** How text is cut into lines, which characters are allowed or count as letters,
and which spellings are the same syllable are only tested. All the proofs take those as given.
- **The graph is the one in the text.** It has just the syllables that you wrote, and two of them
  sound alike just if they share a line.
- **A UTF-8 list is refused** just if it has no syllables, more than 6000, one with no letter or
  digit, or a character that isn't allowed where it stands.
- **No part of a word is dropped as a comment.** A line is read as its whole words, up to the first
  that begins with `#`.
- **No graph of more than 6000 syllables is searched,** whether it's read or invented.

**Proved of a report**
- **No safe vocabulary is larger than a printed ceiling,** or than one that's "proved the largest".
- **"Pairs beat singles" and "Pairs can't beat singles" are true** whenever they're printed. The
  verdict is "Undecided" only if the singles or the pairs aren't proved the largest.
- **There are never fewer pairs** than combining the printed singles would give.
- **The printed calls are the ones that were checked for safety,** and the counts are right. The
  report speaks of "the best singles" only if they're proved the largest.

**Proved of a sheet.** Reading GOODS is only tested, which includes finding each kept call and the
syllable that a good is named for. These rules start from the goods as they were read.
- **Every kept call stays with its good,** and the new calls have the same length.
- **If a good needs a call, no other good gets its name as a new single,** and that single isn't
  left spare. The name of a good that already has a call isn't protected: beside `eel = cod`,
  another good can get eel.
- **Beside kept singles, names never cost room or leave more goods without,** at any budget. The
  vocabulary is at least as large as the one that the same sheet gets with no names.
- **If the kept pairs are all among those that `read` finds, the sheet's vocabulary is at least as
  large,** at the same budget. If `read`'s is proved the largest, the room is "proved the most".
- **No safe vocabulary with the kept calls has more room** than a sheet's bound, or than "proved the
  most".
- **No good goes without while a call of the sheet's length could simply be added,** at any budget.
  A different choice of the new calls might still have served it.
- **The sheet has a line for each good, in order, with the call that was checked.** Its counts are
  right, there really are as many spare calls as its room, and it exits with 0 just if no good goes
  without.

**Proved of the budget**
- **The random walks stop, and the budget never pays for more steps than it has left.** That isn't
  a limit on time, since some work isn't charged to the budget, and a sheet with kept calls can have
  two budgets.

**Checked on every run.** If a check fails, the program panics and prints no calls.
- **No two singles, and no two pairs, in a report can be mixed up,** under the whole original graph.
  The check is proved to accept exactly the safe vocabularies.
- **No two calls on a sheet can be mixed up,** kept or new. That has a check of its own, which is
  proved to let only safe calls through.
- **Branch and bound has skipped nothing that could beat its answer,** before that's called the
  largest. The proofs of a report's ceilings and verdict, and of a sheet's room, rely on this check.
- **A syllable is only dropped if another can stand in for it.** Those proofs rely on this too.

**Only tested**
- **That the searches don't panic.** A bug could still fail one of the checks above, or put an index
  or a count out of range. test/shapes.py runs the built program on 150 graphs of many shapes and
  budgets, and takes a count and a seed for a longer hunt.
- **That small cases are settled,** and not left at "the best found". They're compared with brute
  force on every graph of up to five syllables and on samples of up to eight, and with known results
  for rings, including the ring of five, and for the Petersen graph.
- **How much time and memory a run takes,** that the searches charge the budget for the work that
  they use, that branch and bound stops, and how far it explores ahead. REVIEWS.md has lists that
  take far longer than the times above.
- **That the fast searches give the same answers as simple, slow ones.** The tests keep the simple
  searches, and compare the calls, the ceiling and the steps left, on chosen and generated products.
  test/load.py compares whole reports with those that the simple searches led to. A difference could
  cost calls, but couldn't make a report false.
- **How GOODS is read and refused,** and that a printed sheet is accepted when it's given back.
- **Which calls a sheet gives out:** singles or pairs, their order, that small cases are settled, and
  that with none kept there are at least as many as `read` finds. test/sheets.py compares the built
  program with brute force on 200 small sheets, and runs it on thousands of goods.
- **That proved room lasts however often a sheet is given back.** That needs a new sheet's pairs to be
  `read`'s, and later sheets to go on giving out just those, which are tested on generated lists.
- **That the command hands your budget to the search, and prints the sheet that it gets back,** and
  not just some right one. The proofs that compare a sheet with `read`, or with one that has no
  names, are about that sheet.
- **Which own names are given,** that small cases pass over no name without need, and that names
  change neither a sheet of pairs nor the choice of one. test/sheets.py compares 200 small sheets of
  own names with brute force, gives each back, and runs 2000 names on 6000 syllables.
- **That the choice of apostrophe changes only the spelling** of a report, on generated lists.
- **A report's list of what sounds like what,** its columns, and that it keeps the first spelling.
- **The command line,** and that one core gives the same report as four.
- **Rings and random graphs:** how they're invented and named, and that up to 6000 are accepted.
