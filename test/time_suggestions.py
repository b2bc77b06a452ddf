#!/usr/bin/env python3
"""Times the suggestions for plans of 100,000 files and 5,000 patches, and takes one.

They have two seconds for up to 40 steps, and ten for 500.
"""
import random

from screen import Screen

FILES, PATCHES = 100_000, 5000


def additions(step, steps):
    return [f"adds /app/{step}/{file} {1 + step % 7}kB" for file in range(FILES // steps)]


def untied(step, steps):
    return additions(step, steps)


def all_tied(step, steps):
    return additions(step, steps) + ["adds /app 1kB"] + ["reads /app"] * (step > 0)


def deleted_later(step, steps):
    return additions(step, steps) + [f"deletes /app/{step - 5}"] * (step % 10 == 9)


def deleted_by_many(step, steps):
    """Hardly any two of the second step's files have the same steps to delete them."""
    if step == 1:
        return [f"adds /app/4/{file} 1kB" for file in range(FILES)]
    files = random.sample(range(FILES), min(FILES // 2, 6 * FILES // steps)) if step else []
    return [f"deletes /app/4/{file}" for file in files]


for steps, seconds in [(14, 2), (40, 2), (500, 10)]:
    for lines_of in [untied, all_tied, deleted_later, deleted_by_many]:
        random.seed(steps)
        with open("large.plan", "w") as file:
            file.write("private /app/4\n")
            for step in range(steps):
                file.write(f"layer\nstep Step {step}\ntakes {random.randint(1, 99)}s\n")
                file.writelines(line + "\n" for line in lines_of(step, steps))
            for _ in range(PATCHES):
                file.write("patch P\n")
                for step in random.sample(range(1, steps), random.randint(1, 3)):
                    file.write(f"reruns Step {step}\n")

        with Screen("large.plan") as screen:
            screen.press(b"", b"Step 1")
            screen.press(b"b", b"take that suggestion")
            screen.took_under(seconds, f"{steps} steps, {lines_of.__name__}")
            # Saving would ask first if there were any flags.
            screen.press(b"1s", b"Saved.")
            screen.quit()
