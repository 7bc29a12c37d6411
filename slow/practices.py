#!/usr/bin/env python3
r"""Plans a practice for each of the largest classes, and measures how few drills it has. It
replaces all of the moves, so run it on a new database, from the project's top:

    stet build
    DATABASE_URL= DATA=$(mktemp -d) PROGRAM=tmp/main PORT=8099 URL=http://127.0.0.1:8099 \
      kit/bin/with-database slow/practices.py
"""
import random
import sys
from pathlib import Path

sys.path.insert(0, str(Path(__file__).resolve().parent.parent / "test"))
from largest import MAX_MOVES, load, practice_of, shapes, with_largest_class


def find_hidden_drills(query):
    """The moves are made by shuffling drills that each just fill the limit, so the fewest is known."""
    rng = random.Random(2)
    for max_phrases, hold_count in [(4, 12), (8, 12), (8, 40), (16, 40), (64, 40)]:
        fewest = MAX_MOVES // max_phrases
        loops = [[rng.randrange(hold_count) for _ in range(max_phrases)] for _ in range(fewest)]
        moves = [(loop[i - 1], loop[i], 8, "shaky") for loop in loops for i in range(max_phrases)]
        rng.shuffle(moves)
        load(moves)
        drills = practice_of(f"{fewest} hidden drills", query, moves, max_phrases)
        assert fewest <= len(drills) <= fewest + fewest // 10 + 1


def main(query):
    find_hidden_drills(query)
    for name, moves, _ in shapes():
        load(moves)
        for max_phrases in [8, 64]:
            practice_of(name, query, moves, max_phrases)


with_largest_class(main)
