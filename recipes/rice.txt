dish Rice
step 2m Rinse
wait at most 30m
step 15m Simmer, covered
wait 5m to 20m
