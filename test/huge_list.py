#!/usr/bin/env python3
"""Starts the built program with a list that's larger than any dictionary, and plays some turns."""
from playing import Game, write_long_list

LEAVE_FULL_SCREEN = b"\x1b[?1049l"

write_long_list("huge.txt", 972_405)
with Game("--words", "huge.txt", "--seed", "7", patience=30) as game:
    game.press("", "Press Enter to play.")
    assert "Your list: 972405 used, 0 left out." in game.screen(), game.screen()
    game.press("\r", "seed 7")

    # This would be far too slow if a key cost time in proportion to the list.
    game.press(" " * 1000 + "w" * 1000 + "rz" * 100 + "q", "Leave the city?")
    game.press_until("y", lambda: LEAVE_FULL_SCREEN in game.output, "end to the full screen")
    assert game.process.wait(30) == 0
