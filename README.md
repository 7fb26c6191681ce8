# tempering
Spaces the temperatures of parallel random searches from their observed swap rates, closing the gaps that stop states from traveling between hot and cold.
