# A game of harbor.dice. Each line has the dice that were showing, and what the player did.
game Ann
fish fish crab pearl    keep fish fish
fish fish fish eel      score nets
gull crab eel pearl     keep pearl
fish eel pearl pearl    keep pearl pearl
gull crab pearl pearl   score necklace
fish crab eel eel       score market
gull fish eel eel       keep eel eel
crab eel eel eel        score traps
fish fish crab crab     score pairs
gull gull fish pearl    keep gull gull fish
gull gull fish fish     score calm
fish crab crab pearl    keep crab crab
gull crab crab crab     score pots
fish fish eel pearl     keep fish eel
fish crab eel pearl     score feast
