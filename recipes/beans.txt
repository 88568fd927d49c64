dish Beans
step 5m Trim
step 3m Blanch
wait 1m to 20m
step 4m Fry with garlic
wait at most 5m
