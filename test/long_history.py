#!/usr/bin/env python3
"""Opens plans of 500 steps and 100,000 paths, with 5,000 patches that each change every step.

However a patch names those steps, opening takes time for the paths plus the patches. Multiplying
the two would take minutes.
"""
from screen import Screen

STEPS, PATHS_PER_STEP, PATCHES = 500, 200, 5000

# What a step says for each of its paths, and what a patch says.
CASES = {
    "a folder in the image": ("adds /app/{step}/{path} 1kB", "changes /app"),
    "a folder of sources": ("reads src/{step}/{path}", "changes src"),
    "all of the sources": ("reads src/{step}/{path}", "changes ./{dots}"),
    "many files, when all sources are read": ("reads .", "changes src/{patch}.c"),
    "a folder, spelled many ways": ("adds /app/{step}/{path} 1kB", "changes /app/{dots}"),
    "a file that every step adds": ("adds /app/log 1kB", "changes /app/log"),
    "many files of a folder that's read": ("reads src", "changes src/{patch}.c"),
}

for name, (step_line, patch_line) in CASES.items():
    print(name, flush=True)
    with open("history.plan", "w") as file:
        for step in range(STEPS):
            file.write(f"step Step {step}\ntakes 1s\n")
            for path in range(PATHS_PER_STEP):
                file.write(step_line.format(step=step, path=path) + "\n")
        for patch in range(PATCHES):
            dots = f"{patch:b}".replace("0", "/").replace("1", "./")
            file.write("patch P\n" + patch_line.format(patch=patch, dots=dots) + "\n")

    with Screen("history.plan") as screen:
        # Each patch rebuilds all 500 seconds.
        screen.press(b"", b"694h 26m", seconds=20)
        screen.quit()
