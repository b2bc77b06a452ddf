#!/usr/bin/env python3
"""Moves steps in a plan of 500 packages, which list their folders as well as their files.

A move that makes no flags has three seconds, and so do undo and redo.
"""
from screen import Screen

PACKAGES, LOCALES, LOCALES_PER_PACKAGE = 500, 200, 98

with open("packages.plan", "w") as file:
    file.write("step One\ntakes 1s\nadds /opt/one 1kB\nstep Two\ntakes 1s\nadds /opt/two 1kB\n")
    for step in range(PACKAGES):
        file.write(f"layer\nstep Package {step}\ntakes 1s\n" + "reads /usr\n" * (step > 0))
        file.write("adds /usr 4kB\nadds /usr/share 4kB\nadds /usr/share/locale 4kB\n")
        for n in range(step, step + LOCALES_PER_PACKAGE):
            folder = f"/usr/share/locale/{n % LOCALES}"
            file.write(f"adds {folder} 4kB\nadds {folder}/{step}.mo 9kB\n")


def move(keys, expected):
    start = screen.cpu_seconds()
    text = screen.text_after(keys)
    spent = screen.cpu_seconds() - start
    print(f"{keys}: {spent:.2f} s", flush=True)
    assert spent < 3
    assert all(words in text for words in expected), text


# The row ends with Image, Lingering, Private and Flags.
LISTED = "This order 0s 0 B 643.0 MB 201.2 MB 0 files 0 "
MERGED = "This order 0s 0 B 642.6 MB 200.8 MB 0 files 0 "

with Screen("packages.plan") as screen:
    screen.press(b"", b"201.2 MB")
    move(b"jjjjjjm", [MERGED])
    move(b"u", [LISTED])
    move(b"r", [MERGED])
    move(b"u", [LISTED])
    move(b"kkkkkJ", [LISTED, "(unsaved)"])
    move(b"u", [LISTED])
    screen.quit()
