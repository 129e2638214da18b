# Transaction 3 is slow, so later ones overtake it, and the run is killed before it finishes.
transaction 3 takes 10
worker 2 takes 2 1
kill at 6
