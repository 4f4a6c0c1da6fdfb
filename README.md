# Unmistakable Market Calls
`calls` takes a graph of syllables that sound alike across a noisy square, and coins as many calls as
it can that no listener could mix up. It finds calls of one syllable and of two, and says whether the
pairs beat simply combining the best singles.

    stet build -o tmp/calls
    tmp/calls ring 5                        # five syllables in a ring: two singles, five pairs
    tmp/calls random 12 --alike 40 --seed 3 # any two syllables sound alike with a 40% chance
    tmp/calls ring 61 --budget 1000         # search for at most 1,000 million steps
    tmp/calls read fish-market.txt          # or leave out the file, to read standard input

The last of those lists what sounds like what, and then prints:

    Singles: 4, proved the largest vocabulary
      cod   dab   eel   hake

    Pairs: 17, proved the largest vocabulary
      cod-dog    cod-eel    cod-hake   cob-crab   crab-cod   dab-dab    dab-eel
      dab-hake   dog-cob    eel-cod    eel-dab    eel-eel    eel-hake   hake-cod
      hake-dab   hake-eel   hake-hake

    Combining the best singles gives 4 x 4 = 16, and pairs give 17.
    Pairs beat singles.

Each line of the input lists syllables that all sound like one another, with spaces between them. A
syllable that's never confused goes on a line by itself, and `#` starts a comment.

A vocabulary is either "proved the largest", or "the best found within the budget", with a ceiling
that no vocabulary can pass. The verdict is "Undecided" if a longer search could change it. The
default budget of 5,000 million steps takes about half a second on four cores with AVX-512, and a
few seconds if a cluster has more than 124 syllables. Products of up to 100 calls are usually
settled in milliseconds. A ring of 61, whose product has 3,721 calls, gets 913 pairs of a possible
915.

The exit code is 2 for a bad command line or bad input, and 3 if the report couldn't be written.

## How it searches
| File in src/ | What it does |
|-|-|
| clusters.stet | Drops syllables that are never needed, and splits the rest into separate problems |
| cover.stet | Sets a ceiling from cliques. A vocabulary that reaches it is the largest |
| exact.stet | Branch and bound over bit sets, which proves its answer if it finishes |
| forks.stet, ledger.stet | Let it explore ahead, and still pay for its nodes in depth-first order |
| batch.stet, patchwork.stet | Find its cliques for 512 nodes at once, or by patching the last node's |
| clashes.stet, sets.stet | Order its calls, and hold them in bit sets |
| anneal.stet | Four random walks, for products that are too large to finish |
| sprint.stet, grid.stet, dice.stet | Make the same moves with vectors, on up to 124 syllables |
| coin.stet | Runs those, and shares the budget between them |
| vocabulary.stet | Checks the result against the original graph |

`PROGRAM=tmp/calls test/load.py` times a batch of 37 graphs. It takes 6 to 9 seconds, and no run
needs more than about 7 MB.

## What's proved, and what's tested
- **No two calls can be mixed up.** This is checked on every run against the whole original graph,
  before anything is printed. The check is proved to accept exactly the safe vocabularies. Reading
  the graph from text, and spelling out the calls, are only tested.
- **A firm verdict is right,** and two finished searches always get one. That's proved, provided
  that the ceilings are right. The ceilings, and the verdict's wording, are only tested.
- **"Proved the largest"** means that the search ruled out anything larger. The search's own code is
  only tested: against brute force on every graph of up to five syllables and on samples of up to
  eight, against known results for rings and the Petersen graph, and with its budget cut short.
- **The budget** is proved to refuse any payment that's more than it has left. That the searches pay
  for every node and move that they use, and that pairs never number fewer than the combined
  singles, are only tested.
- **The fast searches give the plain ones' answers.** That's only tested. The tests keep the plain
  searches, and compare the calls, the ceiling and the steps left, on chosen and generated products.
  test/load.py compares whole reports with those that the plain searches led to.
