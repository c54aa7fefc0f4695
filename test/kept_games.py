#!/usr/bin/env python3
"""Keeps games on a real disk: with real locks, kills and links, and with a long list."""
import os
import statistics
import subprocess

from playing import Game, write_long_list


def refusal(file):
    done = subprocess.run([os.environ["PROGRAM"], "--save", file], capture_output=True, timeout=60)
    assert done.returncode == 2 and not done.stdout and file.encode() in done.stderr, done
    return done.stderr.decode()


def carries_on(file, expected):
    with Game("--save", file) as game:
        game.press("", "Press Enter to carry on.")
        game.press("\r", expected)


def a_folder_that_is_renamed():
    os.mkdir("d")
    with Game("--seed", "11", "--save", os.path.abspath("d/g.save")) as game:
        game.press("", "Press Enter to play.")
        game.press("\r", "turn 0 ")
        os.rename("d", "e")
        game.press(".", "Not saved: no such file or folder")
        game.press("q", "isn't saved")
        os.rename("e", "d")
        game.press("n.", "? help")
    carries_on("d/g.save", "turn 2 ")
    assert os.listdir("d") == ["g.save"]


def a_game_that_moves():
    os.mkdir("gone")
    with Game("--seed", "12", "--save", "gone/g.save") as game:
        game.press("", "Press Enter to play.")
        game.press("\r..", "turn 2 ")
        os.rename("gone", "away")
        game.press(".s", "Saved in vowel-12.save")
        carries_on("away/g.save", "turn 2 ")
        game.press("q", "This game is saved.")
        with open("vowel-12.save", "w") as file:
            file.write("notes")
        game.press("y", "Not saved: something else has changed the file")
        game.press("sq", "This game is saved.")
        os.remove("vowel-12-2.save")
        game.press("y", "To carry on, use --save vowel-12-2.save")
        assert game.process.wait(60) == 0
    carries_on("vowel-12-2.save", "turn 3 ")
    with open("vowel-12.save") as file:
        assert file.read() == "notes"


def other_kinds_of_file():
    os.symlink("d/g.save", "link")
    with Game("--save", "link") as game:
        game.press("", "Press Enter to carry on.")
        game.press("\r.", "turn 3 ")
        assert "another running game" in refusal("d/g.save")
    carries_on("d/g.save", "turn 3 ")
    os.mkfifo("pipe")
    os.symlink("nothing", "dangling")
    for file in ["pipe", "dangling", "d", "/dev/null", "nowhere/g.save"]:
        refusal(file)
    assert os.path.islink("link") and not os.path.exists("nothing")


def second_starts_during_saves():
    with Game("--seed", "11") as game:
        game.press("", "Press Enter to play.")
        game.press("\rs", "Saved in vowel-11.save")
        for _ in range(40):
            os.write(game.terminal, b"." * 10)
            assert "another running game" in refusal("vowel-11.save")
        game.press("", "turn 400 ")
        assert b"Not saved" not in game.output
    carries_on("vowel-11.save", "turn 400 ")


def a_long_list_and_a_long_street():
    write_long_list("long.txt", 50_000)
    with Game("--words", "long.txt", "--seed", "7", "--save", "long.save") as game:
        game.press("", "Your list: 50000 used")
        game.press("\r" + "." * 1000, "turn 1000 ")

        # Other scripts share the disk, so this goes by the middle one of several waits.
        times = [game.press(".", "turn 1001 ")]
        for _ in range(6):
            game.press("z", "turn 1000 ")
            times.append(game.press(".", "turn 1001 "))
        assert statistics.median(times) < 0.1, times
    with Game("--save", "long.save") as game:
        game.press("", "Press Enter to carry on.")
        game.press("\r", "turn 1001 ")
        game.press("z", "turn 1000 ")


def a_thousand_long_waits():
    with Game("--seed", "11", "--save", "waits.save") as game:
        game.press("", "Press Enter to play.")
        game.press("\r" + "w" * 1000, "turn 10000 ")
    with Game("--save", "waits.save") as game:
        game.press("", "Press Enter to carry on.")
        game.press("\r", "turn 10000 ")
        game.press("z", "turn 9990 ")


a_folder_that_is_renamed()
a_game_that_moves()
other_kinds_of_file()
second_starts_during_saves()
a_long_list_and_a_long_street()
a_thousand_long_waits()
