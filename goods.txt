cod
smoked eel = cod-dab
crab
