# The Undecided Donkey

A bidding game for the terminal. So far it only draws a web of paths.
