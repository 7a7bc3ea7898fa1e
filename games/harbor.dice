# An invented game. Each die has two sides with a fish, and a gull that's worth nothing.
dice 4
faces gull fish=1 fish=1 crab=2 eel=3 pearl=6
rerolls 2

box nets    3 per fish
box pots    4 per crab
box traps   5 per eel
bonus 15 if nets pots traps reach 27

box market    sum if only fish crab eel
box pairs     sum of alike 2 2
box feast     18 if has fish crab eel
box calm      10 if sum <= 3
box necklace  60 if has pearl pearl pearl pearl
