# A long invented game. Each die has eight sides, and two of them show sand.
dice 5
faces sand sand salt=1 silk=2 spice=3 tea=4 jade=6 gold=9
rerolls 3

box salt    2 per salt
box silk    sum of silk
box spice   sum of spice
box tea     sum of tea
box jade    sum of jade
box gold    sum of gold
bonus 40 if salt silk spice tea jade gold reach 78

box dunes     5 per sand
box pairs     sum of alike 2 2
box bundle    sum if alike 3
box cargo     30 if alike 3 2
box hoard     60 if alike 5
box trail     25 if run 4
box bazaar    35 if has silk spice tea jade
box treasury  sum if only jade gold
box ransom    28 if sum >= 26
box barter    sum
