# Unmistakable Market Calls
`calls` turns a graph of confusable syllables into market calls that can't be mixed up.
