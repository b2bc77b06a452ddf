#!/usr/bin/env python3
"""Opens plans of 500 steps and 100,000 paths, with 5,000 patches that each change every step.

However the steps use those paths and the patches name them, opening takes time for the paths plus
the patches, and has two seconds. Multiplying the two would take minutes.
"""
from screen import Screen

STEPS, PATHS_PER_STEP, PATCHES, PATHS_PER_PATCH = 500, 200, 5000, 20


def one_path_a_patch(step_line, patch_line):
    """Takes what a step says for each of its paths, and what a patch says."""
    for step in range(STEPS):
        yield from [f"step Step {step}", "takes 1s"]
        yield from (step_line.format(step=step, path=path) for path in range(PATHS_PER_STEP))
    for patch in range(PATCHES):
        dots = f"{patch:b}".replace("0", "/").replace("1", "./")
        yield from ["patch P", patch_line.format(patch=patch, dots=dots)]


def many_paths_a_patch(lines_of, path_at):
    """Takes what a step says, and the path that the history names in each of its 100,000 places."""
    for step in range(STEPS):
        yield from ["layer", f"step Build {step}", "takes 1s", *lines_of(step), f"adds /out/{step} 1kB"]
    for patch in range(PATCHES):
        paths = [path_at(patch * PATHS_PER_PATCH + n) for n in range(PATHS_PER_PATCH)]
        yield from [f"patch {patch}", f"changes {' '.join(paths)}"]


def own(step):
    return range(step * PATHS_PER_STEP, (step + 1) * PATHS_PER_STEP)


# Each plan's lines, and what its patches download: the whole image, 5,000 times.
CASES = {
    "a folder in the image": (
        one_path_a_patch("adds /app/{step}/{path} 1kB", "changes /app"), "500.0 GB",
    ),
    "a folder of sources": (one_path_a_patch("reads src/{step}/{path}", "changes src"), "0 B"),
    "all of the sources": (one_path_a_patch("reads src/{step}/{path}", "changes ./{dots}"), "0 B"),
    "many files, when all sources are read": (
        one_path_a_patch("reads .", "changes src/{patch}.c"), "0 B",
    ),
    "a folder, spelled many ways": (
        one_path_a_patch("adds /app/{step}/{path} 1kB", "changes /app/{dots}"), "500.0 GB",
    ),
    "a file that every step adds": (
        one_path_a_patch("adds /app/log 1kB", "changes /app/log"), "5.0 MB",
    ),
    "many files of a folder that's read": (
        one_path_a_patch("reads src", "changes src/{patch}.c"), "0 B",
    ),
    "different files of a folder that's read": (
        many_paths_a_patch(
            lambda step: ["reads src"],
            lambda n: f"src/{n // PATHS_PER_PATCH}/{n % PATHS_PER_PATCH}",
        ),
        "2.5 GB",
    ),
    "files that are also read by name": (
        many_paths_a_patch(
            lambda step: ["reads ."] + [f"reads src/{n}" for n in own(step)],
            lambda n: f"src/{n}",
        ),
        "2.5 GB",
    ),
    "files in several folders that are read": (
        many_paths_a_patch(
            lambda step: ["reads . src src/app src/app/lib"],
            lambda n: f"src/app/lib/{n}",
        ),
        "2.5 GB",
    ),
    "files in many folders that are read": (
        many_paths_a_patch(
            lambda step: [f"reads src/{n}" for n in range(PATHS_PER_STEP)],
            lambda n: f"src/{n % PATHS_PER_STEP}/{n}",
        ),
        "2.5 GB",
    ),
    "files that every step adds": (
        many_paths_a_patch(
            lambda step: [f"adds /app/{n} 0" for n in range(PATHS_PER_STEP)],
            lambda n: f"/app/{n % PATHS_PER_STEP}",
        ),
        "2.5 GB",
    ),
}

for name, (lines, downloads) in CASES.items():
    with open("history.plan", "w") as file:
        file.writelines(line + "\n" for line in lines)

    with Screen("history.plan") as screen:
        # Each patch rebuilds all 500 seconds.
        screen.press(b"", b"694h 26m", seconds=20)
        screen.took_under(2, name)
        screen.press(b"2", f"694h 26m{downloads:>10}  5,000 security patches".encode())
        screen.quit()
