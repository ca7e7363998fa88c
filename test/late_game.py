# Prints a square Domineering board after random moves: python3 late_game.py SEED SIDE MOVES
import random
import sys

seed, side, moves = map(int, sys.argv[1:])
rng = random.Random(seed)
rows, laid = [["."] * side for _ in range(side)], 0
while laid < moves:
    flat = laid % 2
    row, column = rng.randrange(side - 1 + flat), rng.randrange(side - flat)
    if rows[row][column] == rows[row + 1 - flat][column + flat] == ".":
        rows[row][column] = rows[row + 1 - flat][column + flat] = "#"
        laid += 1

for row in rows:
    print("".join(row))
