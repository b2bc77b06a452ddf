#!/usr/bin/env python3
"""Makes about 200,000 flags, in a plan where each of 500 steps adds the folder around 100,000 files.

The move and its undoing have twenty seconds each.
"""
from screen import Screen

STEPS, FOLDERS_PER_STEP = 500, 100

with open("folder.plan", "w") as file:
    for step in range(STEPS):
        file.write(f"layer\nstep Step {step}\ntakes 1s\nadds /app 1kB v1\n")
        if step > 1:
            file.write("reads /app\n")
        for folder in range(FOLDERS_PER_STEP):
            file.write(f"adds /app/{step}/{folder} 1kB\nadds /app/{step}/{folder}/file 1kB\n")

with Screen("folder.plan") as screen:
    screen.press(b"", b"Step 1")
    # Step 0 now adds /app over the 200 files of Step 1, and no longer the other way round. That's
    # 400 flags for the final image, and as many for each of the 498 readers.
    screen.press(b"J", b"and 199599 more", seconds=20)
    screen.press(b"u", b"Back as listed", seconds=20)
    screen.quit()
