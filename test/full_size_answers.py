#!/usr/bin/env python3
"""Checks the answers for a plan of 500 steps, 100,000 files and 5,000 patches.

It covers the totals, hiding, a refusal, flags, a private file and the text that's saved.
"""
from screen import Screen

STEPS, FILES_PER_STEP, PATCHES = 500, 200, 5000


def step(number):
    lines = [f"step Step {number}", "  takes 1s", f"  reads src/{number}"]
    lines += [f"  adds /app/{number}/{file} 1kB" for file in range(FILES_PER_STEP)]
    if number % 2:
        lines.append(f"  deletes /app/{number - 1}")
    elif number:
        lines.append("  reads /app")
    return "\n".join(lines)


paragraphs = ["private /app/0"]
for number in range(STEPS):
    paragraphs += ["layer", step(number)]
paragraphs += [f"patch {number}\n  changes src/{number % STEPS}" for number in range(PATCHES)]
listed = "\n\n".join(paragraphs) + "\n"
with open("large.plan", "w") as file:
    file.write(listed)

with Screen("large.plan") as screen:
    # Each step is patched ten times, which rebuilds 10 * (500 + 499 + ... + 1) seconds.
    screen.press(b"", b"347h 55m")
    screen.press(b"2", b"5,000 security patches")
    screen.press(b"3", b"Private: /app/0/0 ")
    # The even steps' files linger, and those of Step 0 are private, so 249 * 200 are hidden.
    screen.press(b"h\t\x1b[F", b"Hidden: 49,800 files under 1 MB, 49.8 MB in all.")
    screen.press(b"h\t", b"Private: /app/0/0 ")
    screen.press(b"jjjjK", "“Step 2” needs /app/1/0, which “Step 1” makes".encode())
    # Step 3 no longer deletes Step 2's files, so they're in the final image and the 248 later
    # readers find them. Step 2 finds those of Step 3. That's 250 * 200 flags.
    screen.press(b"jjK", b"and 49999 more")
    screen.press(b"u", b"Back as listed")
    screen.press(b"kkkkm", b"No layer ships a private file.")
    screen.press(b"s", b"Saved.")
    screen.quit()

with open("large.plan") as file:
    assert file.read() == listed.replace("layer\n\nstep Step 1\n", "step Step 1\n")
