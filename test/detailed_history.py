#!/usr/bin/env python3
"""Opens a plan of 500 steps that read src, whose 5,000 patches change 100,000 different files.

It has two seconds.
"""
from screen import Screen

STEPS, PATCHES, PATHS_PER_PATCH = 500, 5000, 20

with open("history.plan", "w") as file:
    for step in range(STEPS):
        file.write(f"layer\nstep Build {step}\ntakes 1s\nreads src\nadds /out/{step} 1kB\n")
    for patch in range(PATCHES):
        paths = " ".join(f"src/{patch}/{path}" for path in range(PATHS_PER_PATCH))
        file.write(f"patch {patch}\nchanges {paths}\n")

with Screen("history.plan") as screen:
    # Each patch rebuilds all 500 seconds, and downloads all 500 kB.
    screen.press(b"", b"694h 26m")
    spent = screen.cpu_seconds()
    print(f"{spent:.2f} s", flush=True)
    assert spent < 2
    screen.press(b"2", b"694h 26m    2.5 GB  5,000 security patches")
    screen.quit()
