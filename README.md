# Unmistakable Market Calls
`calls` helps a market crier to choose calls that no listener could mix up. You tell it which
syllables sound alike across a noisy square. It coins as many safe calls as it can, says whether calls
of two syllables beat simply combining the best calls of one, and gives a call to each of your goods.

No two calls that it gives you to use together can be mixed up, going by your list. That's checked on
every run, by code that's proved right. Given other such checks, it's also proved that a count which
the program calls "proved" can't be beaten. How fast it runs, and how it reads your goods, are only
tested. The last section has the details.

## From a list to a sheet of calls
Build the program with `stet build -o tmp/calls`, in this folder. The examples run here too, in the
order that they're shown. You type what follows each `$`.

### 1. Write a list
Each line of the list has syllables that all sound like one another, with spaces between them. A
syllable that's never confused goes on a line by itself. This list comes with the program:

    $ cat fish-market.txt
    # The syllables on one line all sound alike across the square.
    cod cob
    cob crab
    crab dab
    dab dog
    dog cod

    eel meal reel

    # This one is never mistaken for another.
    hake

Sounding alike goes both ways, but it isn't passed on, so this list doesn't confuse cod with crab. A
syllable is made of letters, accents, digits and apostrophes, and its case doesn't matter. A `#`
starts a comment at the start of a line, or after a space or tab. A list may have at most 6000
different syllables.

**Spell each syllable one way.** If you write both ga and the phonetic ɡa (U+0261), you can get both
as calls.

### 2. Read the report
`read` takes the list from a file, or from standard input if you name none.

    $ tmp/calls read fish-market.txt
    Syllables: 9
      cod  sounds like cob   dog
      cob  sounds like cod   crab
      crab sounds like cob   dab
      dab  sounds like crab  dog
      dog  sounds like cod   dab
      eel  sounds like meal  reel
      meal sounds like eel   reel
      reel sounds like eel   meal
      hake is always heard right

    Singles: 4, proved the largest vocabulary
      cod   dab   eel   hake

    Pairs: 17, proved the largest vocabulary
      cod-dog    cod-eel    cod-hake   cob-crab   crab-cod   dab-dab    dab-eel
      dab-hake   dog-cob    eel-cod    eel-dab    eel-eel    eel-hake   hake-cod
      hake-dab   hake-eel   hake-hake

    Combining the best singles gives 4 x 4 = 16, and pairs give 17.
    Pairs beat singles.

The report begins with what sounds like what, so that you can check your list. Then it gives two
*vocabularies*, which are sets of calls that are safe to use together. The *singles* have one syllable,
and the *pairs* have two. Two pairs can be mixed up only if their syllables match or sound alike in
both places. Use one vocabulary or the other, since a single is never compared with a pair.

A vocabulary is either "proved the largest", or "the best found within the budget", with a ceiling
that no vocabulary can pass. The *budget* is how many million steps the search may take. It's 5000
unless you give another, as in `--budget 20000`. The last line says "Undecided" if a longer search
could change the verdict. **A larger budget can also end with fewer calls,** since it starts its
search afresh. Losses near a tenth have been seen.

### 3. Assign calls
Write your goods in a second file, which this page calls GOODS. Put one good on each line, with `=`
and its call if customers already know one. That's a *kept* call. `assign GOODS [FILE]` reads the list
as `read` does, takes `--budget` too, and prints a *sheet* with a call for each good.

    $ cat goods.txt
    cod
    smoked eel = cod-dab
    crab
    $ tmp/calls assign goods.txt fish-market.txt > tmp/monday.txt
    $ cat tmp/monday.txt
    cod = cod-eel
    smoked eel = cod-dab
    crab = cod-hake
    # Pairs: 1 kept, 2 new, 0 without a call.
    # Room for 14 more, proved the most.

Kept calls stay as they are. The others come from the largest safe vocabulary that's found around
them, in the order of the list's syllables. The *room* is how many of its calls are left over. If that
isn't proved the most, the last line also says how many more could fit at most. If the calls run out,
a good is printed alone, and the exit code is 1.

A sheet is all singles or all pairs, as the kept calls are. With none kept, it's singles if those
found are enough, and otherwise pairs.

### 4. Add goods later
Add their lines to the sheet, and give it back as GOODS. All its calls are then kept. **Save the new
sheet under another name,** since a shell's `>` empties a file before it's read.

    $ echo sole >> tmp/monday.txt
    $ tmp/calls assign tmp/monday.txt fish-market.txt > tmp/tuesday.txt
    $ cat tmp/tuesday.txt
    cod = cod-eel
    smoked eel = cod-dab
    crab = cod-hake
    sole = cob-cob
    # Pairs: 3 kept, 1 new, 0 without a call.
    # Room for 13 more, proved the most.

If a new sheet of pairs has proved room, it keeps that room, less the goods that you add, for as long
as you type no calls and use the same list and budget. **Other sheets, even proved ones, can come back
with less room.** Losses near a tenth have been seen.

The room lasts because `assign` looks first at the pairs that the list gets with none kept, at the
same budget. If the kept pairs all belong to that vocabulary, the sheet uses it unless it finds a
larger one. If that vocabulary is proved the largest, the room is "proved the most".

## Crying a good by its own name
On a sheet of singles, a good that needs a call gets the syllable that it's named for, wherever it
stands in the file. The whole name has to be the syllable, in any of its spellings, so `EEL` is named
for eel, and `smoked eel` isn't. The vocabulary is built around those names, and the other goods take
its remaining calls in order.

    $ printf 'Meal\nsole\nCOB\n' > tmp/named.txt
    $ tmp/calls assign tmp/named.txt fish-market.txt
    Meal = meal
    sole = dab
    COB = cob
    # Singles: 0 kept, 3 new, 0 without a call.
    # Room for 1 more, proved the most.

Names make no difference to a sheet of pairs, or to the choice between singles and pairs. **A good is
treated like any other, without a warning,** in these cases:
- Its name is a kept call, or can be mixed up with one.
- Its name can be mixed up with another own name that's given. The syllable that's first in the list
  wins.
- Its name would cost room, as far as the search can tell within its budget, so a longer search might
  give it. With no call kept, that means fewer singles than `read` finds. Beside kept calls, it means
  fewer than the same sheet would have without names. To have the name anyway, type it as a kept call,
  as in `cob = cob`.

Names are tried in the list's order, whatever the order of the goods, so one can be passed over for
what it would cost beside an earlier one. **The name of a good that already has a call isn't
protected.** Beside `eel = cod`, another good can get eel.

## Inventing a list
`ring` invents syllables that each sound like the next, with the last like the first. `random` makes
any two sound alike with a given chance in a hundred, and the same seed gives the same list. Both
print a report like `read`'s, and `grep` picks out a few of its lines here.

    $ tmp/calls ring 5 | grep -E '^(Singles|Pairs)'
    Singles: 2, proved the largest vocabulary
    Pairs: 5, proved the largest vocabulary
    Pairs beat singles.
    $ tmp/calls random 12 --alike 40 --seed 3 | grep -E '^(Singles|Pairs)'
    Singles: 5, proved the largest vocabulary
    Pairs: 25, proved the largest vocabulary
    Pairs can't beat singles.
    $ tmp/calls ring 61 --budget 1000 | grep -E '^(Singles|Pairs)'
    Singles: 30, proved the largest vocabulary
    Pairs: 911, the best found within the budget (no more than 915 can exist)
    Pairs beat singles.

A ring is searched like any other list, so a large odd one can end "Undecided".

## Refusals and odd characters
The exit code is 2 for a bad command line or bad input, and 3 if the output couldn't be written. A
closed pipe, as with `| head`, ends the program quietly with 141.

### In the list
A list is refused before any search if it has no syllables, or more than 6000, whether it's read or
invented. It's refused with the line's number for a character that can't be in a syllable, such as a
comma, or a `#` that's stuck to a word, as in `c#`. So is a syllable with no letter or digit, such as
a lone accent or apostrophe.

Spellings are one syllable if they differ only in case, in how an accent was typed, or in which of the
apostrophes ' (U+0027), ’ (U+2019) and ʼ (U+02BC) they use. The report keeps the first spelling. The
words ka and k'a are two syllables, ʻ (U+02BB) is a letter of its own, and ‘ (U+2018) is refused. Case
follows Unicode's default rules, so the Turkish KIZ is the same syllable as kiz, and not as kız. **No
other look-alikes are merged or refused,** since some alphabets tell them apart.

### In GOODS
Blank lines and lines that begin with `#` are skipped, and any other `#` is ordinary text. **A skipped
line's call isn't kept,** so with `#1 cod = cod`, another good can get cod. A line that's only white
space of any kind is blank, and such a name is empty.

GOODS is refused, with the number of each line at fault, for an empty or repeated name, a malformed
call, an unlisted syllable, calls of both lengths, or a kept call that can be mixed up with an earlier
one.

It's also refused, even if it's a sheet that was printed earlier, for a name that contains a tab, the
full-width ＝ (U+FF1D), a zero-width space (U+200B) or U+FEFF. Tabs around a name or a call are fine,
and so are a byte-order mark that starts the file, and any of the four in a comment. **Other
look-alikes aren't caught.** With the small ﹦ (U+FE66), `bream﹦cod` is all one name, and another good
can get cod.

## Time and memory
Lists of up to ten syllables, which make up to 100 pairs, are usually settled in milliseconds. The
default budget takes about half a second on four cores with AVX-512. It takes a few seconds if a
*cluster*, which is a group of syllables that are linked by confusion, has more than 124. A ring of
61 gets 913 pairs of a possible 915 at that budget, out of the 3,721 that there are to choose from.

**A sheet with kept calls may spend up to twice its budget.** With singles, it searches without the
goods' names and then around them. With pairs, it searches as if none were kept and then around them.
Thousands of goods on 200 syllables take up to about 5 seconds at the default budget.

**A list near the limit can be costly.** 6000 syllables that are never confused give 36 million pairs,
which take about 8 seconds and 2.2 GB to `read`. Long spellings take more, and 28 letters each have
taken 6.3 GB. A sheet of pairs from 6000 syllables that are seldom or never confused takes about 5
seconds and 2.2 GB, or up to 9 seconds with kept pairs. Thousands of own names on 6000 syllables have
taken up to 8 seconds.

**Some lists take far longer, and a small budget doesn't always help.** These were timed on four cores:
- 48 dense clusters of 124 syllables take 14 seconds to `read`, even at a budget of 0, and 39 to
  `assign` beside a kept pair at the default.
- 857 rings of seven take over 20 seconds at the default budget, and 41 beside a kept pair.
- A chain of 3000 syllables beside a tangle of 3000 takes 12 seconds to `read` at the default budget.

## For the next programmer
NOTES.md has the rules that must always hold. `stet prove` checks the proofs, and
`stet test --scripts` runs the tests. The code calls a list a *graph*, and all the pairs that can be
made from it a *product*.

| File in src/ | What it does |
|-|-|
| main.stet | Reads the command line and the files, and prints |
| syllables.stet, invent.stet, graph.stet | Read or invent the syllables, and hold what sounds like what |
| call.stet, product.stet | Hold a call of either length, and all the calls that a search chooses from |
| coin.stet, budget.stet | Run the searches below, and share the budget between them |
| clusters.stet | Drops syllables that are never needed, and splits the rest into separate problems |
| cover.stet | Sets a ceiling from cliques. A vocabulary that reaches it is the largest |
| exact.stet | Runs branch and bound over bit sets, which proves its answer if it finishes |
| forks.stet, ledger.stet | Let it explore ahead, and still pay for its nodes in depth-first order |
| batch.stet, together.stet, patchwork.stet | Find its cliques for 512 nodes at once, or by patching the last node's |
| clashes.stet, sets.stet, transpose.stet | Order its calls, and hold them in bit sets |
| anneal.stet | Takes four random walks, for products that are too large to finish |
| sprint.stet, grid.stet, dice.stet | Make the same moves with vectors, on up to 124 syllables |
| vocabulary.stet | Checks the result against the original graph |
| verdict.stet, report.stet | Decide whether pairs beat singles, and write the report |
| goods.stet | Reads the goods, and refuses kept calls that clash |
| assignment.stet | Runs the searches that a sheet needs |
| room.stet | Finds the room beside kept singles or pairs, with the next three files |
| free_calls.stet, blocks.stet | Search for the calls that can join the kept ones |
| own_names.stet | Builds the singles around the syllables that goods are named for |
| roster.stet | Checks a sheet's calls against the original graph, and fills any gaps |
| sheet.stet, sheet_text.stet | Hand those calls out, and write the sheet |
| ceiling.stet, adding_up.stet, division.stet, rival.stet | Say what a ceiling means, and prove why each shortcut keeps it. None of this runs |

The scripts in test/ try the built program, and share test/common.py. To run one by hand, start it in
an empty folder, with the program's whole path in `PROGRAM`. test/load.py times a batch of 37 graphs.
It takes 6 to 9 seconds, and no run needs more than about 7 MB. test/thousands.py times graphs of
thousands of syllables, and test/limit.py the refusals of larger ones. slow/memory.py, which is only
run by hand, checks the memory of both. test/orders.py times long chains, with their syllables in
several orders, and test/readme.py runs this page's examples.

## What's proved, and what's tested
The proofs say that a printed report or sheet is right. They don't say that every run gets as far as
printing one, or how long it takes. A vocabulary is *safe* if no two of its calls can be mixed up.

### Proved of the list
How text is cut into lines, which characters are allowed or count as letters, and which spellings are
the same syllable are only tested. All the proofs take those as given.
- **The graph is the one in the text.** It has just the syllables that you wrote, and two of them
  sound alike just if they share a line.
- **A UTF-8 list is refused** just if it has no syllables, more than 6000, one with no letter or
  digit, or a character that isn't allowed where it stands.
- **No part of a word is dropped as a comment.** A line is read as its whole words, up to the first
  that begins with `#`.
- **No graph of more than 6000 syllables is searched,** whether it's read or invented.

### Proved of a report
- **No safe vocabulary is larger than a printed ceiling,** or than one that's "proved the largest".
- **"Pairs beat singles" and "Pairs can't beat singles" are true** whenever they're printed. The
  verdict is "Undecided" only if the singles or the pairs aren't proved the largest.
- **There are never fewer pairs** than combining the printed singles would give.
- **The printed calls are the ones that were checked for safety,** and the counts are right. The
  report speaks of "the best singles" only if they're proved the largest.

### Proved of a sheet
Reading GOODS is only tested, which includes finding each kept call and the syllable that a good is
named for. These rules start from the goods as they were read.
- **Every kept call stays with its good,** and the new calls have the same length.
- **If a good needs a call, no other good gets its name as a new single,** and that single isn't
  left spare. The name of a good that already has a call isn't protected: beside `eel = cod`,
  another good can get eel.
- **Beside kept singles, names never cost room or leave more goods without,** at any budget. The
  vocabulary is at least as large as the one that the same sheet gets with no names.
- **If the kept pairs are all among those that `read` finds, the sheet's vocabulary is at least as
  large,** at the same budget. If `read`'s is proved the largest, the room is "proved the most".
- **No safe vocabulary with the kept calls has more room** than a sheet's bound, or than "proved the
  most".
- **No good goes without while a call of the sheet's length could simply be added,** at any budget.
  A different choice of the new calls might still have served it.
- **The sheet has a line for each good, in order, with the call that was checked.** Its counts are
  right, there really are as many spare calls as its room, and it exits with 0 just if no good goes
  without.

### Proved of the budget
- **The random walks stop, and the budget never pays for more steps than it has left.** That isn't
  a limit on time, since some work isn't charged to the budget, and a sheet with kept calls can have
  two budgets.

### Checked on every run
If a check fails, the program panics and prints no calls.
- **No two singles, and no two pairs, in a report can be mixed up,** under the whole original graph.
  The check is proved to accept exactly the safe vocabularies.
- **No two calls on a sheet can be mixed up,** kept or new. That has a check of its own, which is
  proved to let only safe calls through.
- **Branch and bound has skipped nothing that could beat its answer,** before that's called the
  largest. The proofs of a report's ceilings and verdict, and of a sheet's room, rely on this check.
- **A syllable is only dropped if another can stand in for it.** Those proofs rely on this too.

### Only tested
- **The searches don't panic in tests.** A bug could still fail one of the checks above, or put an
  index or a count out of range. test/shapes.py runs the built program on 150 graphs of many shapes
  and budgets, and takes a count and a seed for a longer hunt.
- **Small cases are settled,** and not left at "the best found". They're compared with brute force on
  every graph of up to five syllables and on samples of up to eight, and with known results for
  rings, including the ring of five, and for the Petersen graph.
- **Time and memory are only measured,** and "Time and memory" gives lists that are known to be slow.
  Tests alone show that the searches charge the budget for the work that they use, that branch and
  bound stops, and how far it explores ahead.
- **The fast searches give the same answers as simple, slow ones.** The tests keep the simple
  searches, and compare the calls, the ceiling and the steps left, on chosen and generated products.
  test/load.py compares whole reports with those that the simple searches led to. A difference could
  cost calls, but couldn't make a report false.
- **GOODS is read and refused as this page says,** and a printed sheet is accepted when it's given
  back.
- **A sheet gives out the calls that this page describes.** That covers the choice of singles or
  pairs, their order, that small cases are settled, and that with none kept there are at least as
  many as `read` finds. test/sheets.py compares the built program with brute force on 200 small
  sheets, and runs it on thousands of goods.
- **Proved room lasts however often a sheet is given back.** That needs a new sheet's pairs to be
  `read`'s, and later sheets to go on giving out just those, which are tested on generated lists.
- **The command hands your budget to the search, and prints the sheet that it gets back,** and not
  just some right one. The proofs that compare a sheet with `read`, or with one that has no names,
  are about that sheet.
- **Own names are given as this page says.** Small cases pass over no name without need, and names
  change neither a sheet of pairs nor the choice of one. test/sheets.py compares 200 small sheets of
  own names with brute force, gives each back, and runs 2000 names on 6000 syllables.
- **The choice of apostrophe changes only the spelling** of a report, on generated lists.
- **A report lists what sounds like what,** lines up its columns and keeps the first spelling.
- **The command line is read as it should be,** and one core gives the same report as four.
- **Rings and random graphs are invented and named as they should be,** with up to 6000 syllables.
