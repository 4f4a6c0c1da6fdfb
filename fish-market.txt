# The syllables on one line all sound alike across the square.
cod cob
cob crab
crab dab
dab dog
dog cod

eel meal reel

# This one is never mistaken for another.
hake
