#!/usr/bin/env python3
"""Makes each kind of move that has few flags or none, among 500 steps and 100,000 paths.

The move, its undoing and its redoing have three seconds each.
"""
from screen import Screen

LOCALES, FILES, SECONDS_PER_MOVE = 200, 50_000, 3


def step(name, *lines):
    return "".join(line + "\n" for line in [f"step {name}", "takes 1s", *lines])


def package(number, *lines, file_size="4kB"):
    """As a package manager lists it, with its folders."""
    locales = [f"/usr/share/locale/{n % LOCALES}" for n in range(number, number + 98)]
    folders = [f"adds {path} 4kB" for path in ["/usr", "/usr/share", "/usr/share/locale", *locales]]
    files = [f"adds {locale}/{number}.mo {file_size}" for locale in locales]
    return step(f"Package {number}", *lines, *folders, *files)


def packages(start, end, reads="/usr", file_size="4kB"):
    return [package(n, *[f"reads {reads}"] * (n > 0), file_size=file_size) for n in range(start, end)]


def readers(start, end):
    return [step(f"Reader {n}", "reads /usr") for n in range(start, end)]


def copier(name, *lines):
    return step(name, *lines, *(f"adds /usr/lib/{n} 1kB v1" for n in range(FILES)))


def reinstall(name, count):
    """It adds these packages' files again, and their folders."""
    lines = [line for n in range(count) for line in package(n).splitlines()[2:]]
    return step(name, *(f"{line} v1" for line in dict.fromkeys(lines)))


clean = "deletes /usr/share/locale"
other = step("Other", "reads /etc", "adds /opt/other 1kB")
base = step("Base", "adds /etc/base 1kB", "adds /usr/base 1kB")

# The steps above two layers, those layers, the steps below, and the flags once the two have swapped.
CASES = {
    "an unrelated step passes every package": lambda: (
        [base], [other], packages(0, 498, reads="/usr /usr/share /usr/share/locale"), [], 0,
    ),
    "a reader passes an unrelated step": lambda: (
        [base] + packages(0, 250), readers(0, 1), [other], packages(250, 497), 0,
    ),
    # It finds the package's 199 paths, and the one file that it found before is under /usr.
    "a reader passes a package": lambda: (
        [base], readers(0, 1), packages(0, 1), packages(1, 498), 199 + 1,
    ),
    # The file ends up as another, and each package reads that one.
    "two versions of a file change places": lambda: (
        [base], [step("A", "adds /usr/a 1kB v1")], [step("B", "adds /usr/a 1kB v2")],
        packages(0, 497), 1 + 496,
    ),
    "many readers pass an unrelated step": lambda: (
        [base], packages(0, 497), [step("A", "adds /opt/a 1kB")], [], 0,
    ),
    "two steps that add the top folder change places": lambda: (
        packages(0, 250), [step("A", "adds /usr 4kB v1")], [step("B", "adds /usr 4kB v1")],
        packages(250, 498), 0,
    ),
    "two steps that add the same files change places": lambda: (
        [base], [copier("A")], [copier("B")], readers(0, 497), 0,
    ),
    "two steps that add all but one file alike change places": lambda: (
        [base], [copier("A", "adds /usr/a 1kB v1")], [copier("B", "adds /usr/a 1kB v2")],
        readers(0, 497), 1 + 497,
    ),
    "two steps that add the same packages change places": lambda: (
        packages(0, 200), [reinstall("A", 200)], [reinstall("B", 200)], readers(0, 298), 0,
    ),
    "two steps that delete the same files change places": lambda: (
        packages(0, 300), [step("A", clean)], [step("B", clean)], packages(300, 498), 0,
    ),
    "a deletion passes a step that adds the folder around it": lambda: (
        packages(0, 300), [step("A", clean)], [step("B", "adds /usr/share 4kB")],
        packages(300, 498), 0,
    ),
    # Each reader finds /usr itself, and its one file is under that folder.
    "many readers pass a folder before its files are there": lambda: (
        [base], readers(0, 200), [step("A", "adds /usr 4kB")], packages(0, 298), 200 * 2,
    ),
    # Each reader finds another /usr, which is over /usr/share.
    "many readers pass a folder after its files are gone": lambda: (
        packages(0, 298) + [step("A", clean)], readers(0, 200), [step("B", "adds /usr 4kB")], [],
        200 * 2,
    ),
    "many readers pass a deletion of files that aren't there yet": lambda: (
        [base], readers(0, 200), [step("A", clean)], packages(0, 298), 0,
    ),
    "every package passes a deletion that's repeated later": lambda: (
        [base, step("A", clean)], [step("B", clean)], packages(0, 496), [step("C", clean)], 0,
    ),
    "a folder passes the packages whose files are later deleted": lambda: (
        [step("Base", "adds /etc/base 1kB")], [step("A", "adds /usr 4kB")],
        packages(0, 497, reads="/usr/share"), [step("B", "deletes /usr")], 0,
    ),
    "many readers pass a step that adds the same files again": lambda: (
        [copier("A")], readers(0, 498), [copier("B")], [], 0,
    ),
}


def write_layers(layers):
    with open("moves.plan", "w") as file:
        file.writelines("layer\n" + "".join(layer) for layer in layers)


def move(screen, keys):
    text = screen.text_after(keys)
    screen.took_under(SECONDS_PER_MOVE, f"  {keys.decode()}")
    return text


def swap_layers(above, upper, lower, below, flags):
    write_layers([above, upper, lower, below])
    with Screen("moves.plan") as screen:
        screen.press(b"", b"This")
        screen.text_after(b"j" * (1 + len(above)))
        for keys, expected in [(b"J", flags), (b"u", 0), (b"r", flags)]:
            text = move(screen, keys)
            assert f" files {expected} ╭" in text and ("(unsaved)" in text) == (keys != b"u"), text
        screen.text_after(b"u")
        screen.quit()


def regroup_packages():
    """With a layer for each package, this merges two of them, and swaps two steps above them all."""
    first = [step("One", "adds /opt/one 1kB"), step("Two", "adds /opt/two 1kB")]
    write_layers([first] + [[each] for each in packages(0, 500, file_size="9kB")])

    # The row ends with Image, Lingering, Private and Flags.
    listed = "This order 0s 0 B 643.0 MB 201.2 MB 0 files 0 "
    merged = "This order 0s 0 B 642.6 MB 200.8 MB 0 files 0 "
    with Screen("moves.plan") as screen:
        screen.press(b"", b"201.2 MB")
        for keys, totals in [
            (b"jjjjjjm", merged), (b"u", listed), (b"r", merged), (b"u", listed),
            (b"kkkkkJ", listed), (b"u", listed),
        ]:
            text = move(screen, keys)
            assert totals in text and ("(unsaved)" in text) == (keys != b"u"), text
        screen.quit()


for name, case in CASES.items():
    print(name, flush=True)
    swap_layers(*case())

print("packages in layers of their own are regrouped", flush=True)
regroup_packages()
