#!/usr/bin/env python3
"""Opens plans of 500 steps, whose 5,000 patches each change 20 paths and so every step.

However the steps use those paths, opening has two seconds.
"""
from screen import Screen

STEPS, PATHS_PER_STEP, PATCHES, PATHS_PER_PATCH = 500, 200, 5000, 20


def own(step):
    return range(step * PATHS_PER_STEP, (step + 1) * PATHS_PER_STEP)


# What a step says, and the path that the history names in each of its 100,000 places.
CASES = {
    "different files of a folder that's read": (
        lambda step: ["reads src"],
        lambda n: f"src/{n // PATHS_PER_PATCH}/{n % PATHS_PER_PATCH}",
    ),
    "files that are also read by name": (
        lambda step: ["reads ."] + [f"reads src/{n}" for n in own(step)],
        lambda n: f"src/{n}",
    ),
    "files in several folders that are read": (
        lambda step: ["reads . src src/app src/app/lib"],
        lambda n: f"src/app/lib/{n}",
    ),
    "files in many folders that are read": (
        lambda step: [f"reads src/{n}" for n in range(PATHS_PER_STEP)],
        lambda n: f"src/{n % PATHS_PER_STEP}/{n}",
    ),
    "files that every step adds": (
        lambda step: [f"adds /app/{n} 0" for n in range(PATHS_PER_STEP)],
        lambda n: f"/app/{n % PATHS_PER_STEP}",
    ),
}

for name, (lines_of, path_at) in CASES.items():
    with open("history.plan", "w") as file:
        for step in range(STEPS):
            file.write(f"layer\nstep Build {step}\ntakes 1s\n")
            file.writelines(line + "\n" for line in lines_of(step) + [f"adds /out/{step} 1kB"])
        for patch in range(PATCHES):
            paths = [path_at(patch * PATHS_PER_PATCH + n) for n in range(PATHS_PER_PATCH)]
            file.write(f"patch {patch}\nchanges {' '.join(paths)}\n")

    with Screen("history.plan") as screen:
        # Each patch rebuilds all 500 seconds, and downloads all 500 kB.
        screen.press(b"", b"694h 26m")
        spent = screen.cpu_seconds()
        print(f"{name}: {spent:.2f} s", flush=True)
        assert spent < 2
        screen.press(b"2", b"694h 26m    2.5 GB  5,000 security patches")
        screen.quit()
