#!/usr/bin/env python3
"""Plans a practice for each of the largest classes, and measures how few drills it has. It replaces
all of the moves, so run it by slow/run.sh, which gives it a database of its own."""
import random
import sys
from pathlib import Path

sys.path.insert(0, str(Path(__file__).resolve().parent.parent / "test"))
from largest import MAX_MOVES, load, practice_of, shapes, with_largest_class


def find_hidden_drills(query):
    """The moves are made by shuffling drills that each just fill the limit, so the fewest is known."""
    rng = random.Random(2)
    for max_phrases, hold_count in [(4, 12), (8, 12), (8, 40), (16, 40), (64, 40)]:
        fewest = MAX_MOVES // max_phrases
        loops = [[rng.randrange(hold_count) for _ in range(max_phrases)] for _ in range(fewest)]
        moves = [(loop[i - 1], loop[i], 8, "shaky") for loop in loops for i in range(max_phrases)]
        rng.shuffle(moves)
        load(moves)
        drills = practice_of(f"{fewest} hidden drills", query, moves, max_phrases)
        assert fewest <= len(drills) <= fewest + fewest // 10 + 1


def pass_through_one_hold(query):
    """Short moves that each lead into or out of one hold are the slowest to plan that were found."""
    rng = random.Random(4)
    ends = [(0, 1 + i // 2) if i % 2 else (1 + i // 2, 0) for i in range(MAX_MOVES)]
    moves = [(start, end, rng.randint(1, 9), "shaky") for start, end in ends]
    load(moves)
    for max_phrases in [8, 64]:
        practice_of("in and out of one hold", query, moves, max_phrases)


def main(query):
    find_hidden_drills(query)
    pass_through_one_hold(query)
    for name, moves, _ in shapes():
        load(moves)
        for max_phrases in [8, 64]:
            practice_of(name, query, moves, max_phrases)


with_largest_class(main)
