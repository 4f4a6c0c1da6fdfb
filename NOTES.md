# Notes

## Open questions
- Are calls of three or more syllables wanted? The spec defines confusion for any length, but only
  asks about singles and pairs, so those are what the program coins.

## Rules that must always hold
1. No two calls in a printed vocabulary can be mixed up, under the graph that I gave.
2. A vocabulary is called the largest only if there's no larger one.
3. I'm told that pairs beat singles, or that they can't, only if that's certain.
4. I never get fewer pairs than I'd get by combining the printed singles myself.
5. Five syllables confused in a ring give two singles and five pairs.
6. A product of a few dozen calls is solved exactly in seconds. On one of a few thousand, the search
   stops within its budget, and I get the best that it found.
