# Reviews

## 2027-01-07, of cf28422
I found no unsafe call, false bound, lost call or panic. I found three lists that take far too long.
They're all near the limit of 6000 syllables, and their answers aren't in doubt. The times are from
four cores with AVX-512, on which `ring 61` takes 0.6 s.

### What I tried
- About 7,300 generated lists of 12 shapes and 5 to 600 syllables, at budgets from 0 to the default.
  Each went through `read` and `assign`, with kept singles, kept pairs or neither, and with own
  names. Each sheet was checked for safety and given back. Small ones were compared with brute
  force, including which names are given.
- Eleven shapes of about 6000 syllables, two million goods, and the largest budget.
- Accents, apostrophes, ß, byte-order marks, no-break and zero-width spaces, control characters,
  and `#` and `=` in odd places.
- Files that were cut short, doubled, linked or piped, a sheet piped back into `assign`, and a sheet
  given back after the list gained a confusion.

### Bugs, worst first
**1. A long chain beside a tangle takes over a minute and a half, even at a budget of 0.** This
prints a list of 430 KB:

    import random
    r = random.Random(1)
    for a in range(6000): print(f"s{a}")
    for _ in range(80): print(*(f"s{a}" for a in r.sample(range(3000), 800)))
    for a in range(2999, 5999): print(f"s{a} s{a + 1}")

- Run `assign goods list --budget 0`, where goods has the one line `x`.
- It should take seconds. NOTES.md says that the work outside the budget "takes seconds, about in
  proportion to the text that's read and printed". With the first 6000 lines reversed, which is the
  same graph, it takes 1 s and finds the same room.
- It took 95 s to print three lines. `read list` took 104 s, against 13 s reversed.

**2. Many clusters of 124 syllables take up to 100 or 200 times as long as clusters of 125.** This
prints the list:

    import random
    r, size, chance = random.Random(1), 124, 0.5
    for c in range(48):
        for a in range(size):
            for b in range(a):
                if r.random() < chance: print(f"c{c}s{a} c{c}s{b}")

- Run `read list`, or `assign goods list` with the goods `x = c0s0-c0s1` and `y`.
- Each should take about a second, and less at `--budget 0`. NOTES.md says that the budget "covers
  the searches and setting them up", and README.md gives half a second for the default budget when
  no cluster has more than 124 syllables. With `size` at 125, each takes under 0.4 s.
- `read` took 13 s and `assign` 27 s, and a budget of 0 saved next to nothing. With `chance` at 0.7
  and a budget of 0, they took 25 s and 50 s, against 0.2 s with `size` at 125.

**3. On hundreds of small rings, the default budget takes 23 s.** This prints 857 rings of seven:

    for a in range(5999): print(f"s{a} s{a - a % 7 + (a + 1) % 7}")

- Run `read list`.
- It should take about 3 s. It takes 2.4 s at `--budget 0`, and README.md gives half a second for
  the default budget.
- It took 25.5 s, and found the same 6,610,041 pairs as a budget of 0.

### For the owner to decide
These follow the tickets, README.md or NOTES.md, but each could hurt a crier. None gives a warning.
The list is fish-market.txt, unless another is given.

1. **Should a good's name be kept from other goods once it has a call?** The goods `eel = cod`,
   `sole` and `dab` give `sole = eel`. So the crier shouts "eel" to sell sole, which is the last
   ticket's complaint. That ticket says that a good with a call isn't affected.
2. **Should the sheet say when a good doesn't get its own name?** With the lines `cod cob` and
   `cob crab`, the only good, `cob`, gets `cob = cod`, to keep room for a second. On random lists
   of 60 to 1000 syllables, only 4 to 16 of 20 goods got their names, through that rule or clashes.
   NOTES.md's first open question is about the rule.
3. **May an own name leave another good with no call?** With those two lines and `hake`, the goods
   `hake = hake`, `sole` and `cob` leave sole without one, and exit with 1. Rename cob to x, and
   all three get calls. The last line says "the best found within the budget", though no budget
   helps. This is NOTES.md's second open question.
4. **Should invisible characters in GOODS be refused, as they are in the list?** `eel` followed by
   a zero-width space isn't named for eel, and another good can get that call. If files that start
   with a byte-order mark are joined, `cod = cod` and a later marked `cod` count as two goods, and
   the second gets `crab`. A marked comment, or a line with just a no-break space, gets a call too.
5. **Should a skipped line that holds a call be pointed out?** The goods `#1 cod = cod` and `sole`
   give only `sole = cod`. The first was meant as a name, and its call has gone to another good.
6. **Should the limit count letters too?** 6000 unconfused syllables of about 28 letters took
   6.3 GB to `read`. README.md only says "more" than 2.2 GB.

README.md already warns of two more, and both happen as it says. Look-alikes such as ga and ɡa are
accepted as two calls, and `assign goods list > goods` empties the only record of the kept calls.

## 2027-01-07, second review, of 7f08cad
The code is the same as above, so those three bugs still stand. I found two more. Neither is an
unsafe call, a false bound, a lost call or a panic.

### What I tried
- Whether a sheet's room is still there when it's given back: about 1,300 sheets, on lists of 7 to
  900 syllables, most of them at the default budget.
- 83 regular graphs, such as Paley's, Kneser's, Hamming's and their opposites, with kept pairs and
  with own names. Also ten times the default budget on eight lists, and stars, chains and clusters
  of 6000 syllables beside up to 144,000 kept pairs. None took over 9 s at the default budget.
- Which own names are given, on 5,300 lists of 20 to 200 syllables, too large for brute force. Each
  agreed with typing the names as kept calls, one at a time.
- 34,000 words in both cases and both ways of typing accents, against Python's Unicode tables.
- Seven reports under valgrind, which hides AVX-512. They were the same, byte for byte.
- Odd command lines, a full disk, closed input and output, and GOODS with 200,000 faults.

### Bugs, worst first
**4. Room that was "proved the most" shrinks when the sheet is given back, and goods then go
without.** Save this as circle.py:

    import sys
    n, *steps = map(int, sys.argv[1:])
    for a in range(n): print(f"s{a}")
    for a in range(n):
        for step in steps: print(f"s{a} s{(a + step) % n}")

Then run these, all at the default budget:

    python3 circle.py 120 24 33 > list
    seq 61 > goods
    tmp/main assign goods list > sheet    # Room for 2819 more, proved the most.
    tmp/main assign sheet list
    (cat sheet; seq 62 2880) > more       # Adds just the 2819 goods that there's room for.
    tmp/main assign more list

- The second `assign` should find room for 2819 again, and the third should give every good a call.
  NOTES.md only lets a sheet come back with less room "unless its room was 'proved the most'". The
  room does exist: the goods `seq 2880` all get calls, and the first 61 get those of the sheet.
- The second said "Room for 2743 more, the best found within the budget". The third left 76 goods
  without a call, and exited with 1. With ten times the budget, it still left 32.
- Plain rings do it too. Four rings of 25 with 60 goods had room for 2340, proved, and then 2339.
  I only saw it on sheets of pairs.

**5. A refusal of GOODS leaves out some faults.** This one is small. The list is fish-market.txt.

- With the one good `sole = foo-bar`, it should name both foo and bar, since NOTES.md says that a
  refusal "lists every fault" in GOODS. It named only foo.
- With `sole = cod` and `dab = foo-cod`, it should say that foo isn't listed, and that the call has
  two syllables. It said only the first.

### For the owner to decide
7. **How much may be lost by searching afresh?** NOTES.md says "a little" for a sheet whose room
   wasn't proved, and "slightly fewer" for a larger budget. It's usually under 3%, but it can be a
   tenth. With `circle.py 179 56 69` and 77 goods, room for 6428 comes back as 5884. With
   `circle.py 122 10 26`, `read` finds 3028 pairs at `--budget 1000`, and 2704 at the default.
8. **Should a call that's typed without a plain `=` be pointed out?** In `bream＝cod`, with the
   full-width sign of a Chinese or Japanese keyboard, the whole line is the name. So it is with a
   tab, as pasted from a spreadsheet. With `sole` on the line above, the sheet has `sole = cod` and
   `bream＝cod = dab`, and exits with 0. The call that customers know has gone to another good.
