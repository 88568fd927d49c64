dish Chicken
step 5m Season the thighs
wait at most 30m
step 35m Roast
# It needs a rest, but gets cold after that.
wait 5m to 15m
