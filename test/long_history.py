#!/usr/bin/env python3
"""Opens a plan of 500 steps and 100,000 files, with 5,000 patches that each change all of them."""
from screen import Screen

STEPS, FILES_PER_STEP, PATCHES = 500, 200, 5000

with open("history.plan", "w") as file:
    for number in range(STEPS):
        file.write(f"step Step {number}\n  takes 1s\n")
        file.writelines(f"  adds /app/{number}/{each} 1kB\n" for each in range(FILES_PER_STEP))
    file.write("patch P\n  changes /app\n" * PATCHES)

with Screen("history.plan") as screen:
    # Each patch rebuilds all 500 seconds.
    screen.press(b"", b"694h 26m", seconds=20)
    screen.quit()
