# Reviews

Nothing below is still open. The three bugs are fixed, a unit that's spelled out is refused, and a
detailed history opens quickly. The owner has settled the other questions as the program stands, and
README.md and NOTES.md give those rules.

## 2027-01-09, at ba26ead
Two bugs, one in pasting and one in speed. The bug and the questions of the review below still stand,
since no code has changed.

Tried, all through the built program on a terminal, where that review didn't look:
- Pasting into the editor: one line, two, and 100,000 with tabs. A line of 100,000 paths.
- About 1,400 random plans with comments in every position, odd indents, CRLF and names like keywords.
  Each got 30 random actions in one burst, and was saved, reopened and saved again. No line was lost or
  altered, and the second save changed nothing.
- Scrolling a wrapped report to its Hidden line, then shrinking it by a merge. Resizing in a dialog.
- Saving over a file with a hard link and its own permissions, and one replaced by a folder.
- Speed with other shapes of plan: real packages' file lists, which name folders as well as files,
  100,000 private files in one layer, and a history that names 100,000 different sources.

Below, `;` stands for a line break.

### Bug: pasting one whole line joins it to the next, which can hide a private file
Open the example plan and press `e`. Put the cursor at the start of `private /root/.ssh`, and paste
`# Keys must never ship` with its line break, as a whole line is copied. Press Ctrl-S, `3` and `s`.
The terminal has to use bracketed paste, as most do.

**Right:** the comment is a line of its own, and Private is still 1 file, as happens when two lines are
pasted there. Rule 7 says that saving loses nothing that I wrote, and no document says that a pasted
line break is dropped.

**Seen:** the line becomes `# Keys must never shipprivate /root/.ssh`, and is applied and saved with no
warning. Private is 0 files, and Leftovers says "No layer ships a private file.", though layer 3 still
ships the deploy key. The joined line does show in the editor, if the user looks before Ctrl-S.

Likewise, pasting the line `reads scripts/clean.sh` above `deletes /root/.ssh` is accepted. The step
then reads that folder and no longer deletes it, so the key is in the final image.

### Bug: a move takes two minutes when packages list their folders, and steps read around them
This prints a plan of 500 steps and 99,500 `adds` lines. Open it, and press `j`, `j` and `m`.

    import random
    random.seed(1)
    for step in range(500):
        print(f"layer\nstep Package {step}\ntakes 1s" + "\nreads /usr" * (step > 0))
        for folder in ["/usr", "/usr/share", "/usr/share/locale"]:
            print(f"adds {folder} 4kB")
        for n in random.sample(range(200), 98):
            print(f"adds /usr/share/locale/{n} 4kB\nadds /usr/share/locale/{n}/{step}.mo 9kB")

**Right:** about a second. README.md gives 0.2 s for a move at this size, and up to five times that if
every step adds a folder around the files. It warns of hundreds of readers of one folder, but the cost
that it gives is for their flags, and a merge changes no order and makes no flag.

**Seen:** it opens in 0.3 s, and then the merge takes 117 s of processor time. Without the `reads`
lines it takes 1 s, without the folders' lines 0.2 s, and with only the first 100 steps 1.3 s.

That plan is a hard case, but real lists show it too. With 500 Debian packages as `dpkg -L` lists them
(84,000 paths), each reading `/usr`, a merge takes 11 s, and so does undoing it.

### For the owner to decide
1. **A unit that's spelled out is taken for a version.** `adds /big 240 megabytes` is 240 B, at the
   version "megabytes", though `240 MB` is refused. It can also cost a flag. Below, A passes B with
   none, since both files have the version "bytes". Should such words be refused?

       step A; takes 1s; adds /c 512 bytes; step B; takes 1s; adds /c 512 bytes

2. **`q` doesn't notice that a saved order has since been overwritten.** Take a suggestion, save, copy
   the old plan over the file, and press `q`. It ends without asking, and the order is gone. `s` at
   that point does notice.
3. **A detailed history is slow to open if hundreds of steps read the sources.** With 500 steps that
   read `src`, and 5,000 patches that each change 20 different files in it, opening takes 8 s and
   3.4 GB. With 20 steps it takes 0.3 s. README.md's limits don't give this case.

## 2027-01-09, at 7e3eb90
One small bug, in reading paths. Nothing was found in moves, flags, suggestions, hiding or saving.

Tried, all through the built program on a terminal:
- About 5,000 random plans of 1 to 45 steps, taking and saving each suggestion. A separate model
  checked the ties, private files and ranking, against every arrangement for up to 7 steps.
- `h` with the ticket's plan and the example, at 999,999 and 1,000,000 bytes, while scrolled, and
  through a merge, undo and a suggestion.
- Tabs, CRs, control characters and wide text in the editor and through a save. Pasted keys, and
  terminals from 1 by 1 to 140 by 30.
- Saving through a link, a dangling link, into a missing folder and over a changed file. Opening a
  plan that's cut short, doubled or not UTF-8.
- Five plans of 500 steps, 100,000 files and 5,000 patches. No key took a second, even in the editor.

Below, `;` stands for a line break.

### Bug: an apostrophe or a backslash in a path is misread, and an update can be undercharged
    step Base; takes 10s; adds /os 100MB
    layer; step Notes; takes 60s; reads docs/what's-new.md docs/who's-who.md; adds /srv/notes 50MB
    layer; step Index; takes 1s; reads docs; adds /srv/index 1MB
    update News; changes "docs/what's-new.md"

**Right:** News costs 1m 01s and 51.0 MB, from layer 2, as it does if both paths are quoted. README.md
asks for quotes only around spaces, and says that characters other than `*` are ordinary. Rule 10
charges a source to every step that reads it. Refusing the line would also be safe.

**Seen:** the plan opens with no warning, and News costs 1s and 1.0 MB, from layer 3. The Details of
Notes have one source, `docs/whats-new.md docs/whos-who.md`.

Likewise:
- `reads docs/what's-new.md # the site's news` gives the same wrong charge.
- `adds /lib/systemd/system/system-systemd\x2dcryptsetup.slice 1kB` is shown without its backslash.
- `adds /doc/what's-new 1kB` is refused, with "a quote isn't closed".

### For the owner to decide
Each follows README.md or NOTES.md, but could hurt a user.

1. **A private file inside a folder's one `adds` line isn't exposed.** With the plan below, Leftovers
   says "No layer ships a private file." A real `COPY . /app` would ship `.env`. Should it warn when
   a layer ships a folder around a private path?

       private /app/.env
       step Copy; takes 1s; adds /app/.env 1kB; step Clean; takes 1s; deletes /app/.env
       layer; step Copy all; takes 1s; reads .; adds /app 2MB

2. **A deletion can move above a folder that may bring the file back, with no flag.** Move Harden's
   layer up. Flags is 0, and `s` saves without asking. If Harden replaced the file, the same move would
   be flagged. Rule 9 covers only files that are in the final image or are read.

       step Base; takes 1s; adds /etc/nginx/default.conf 1kB
       layer; step Upgrade; takes 1s; adds /etc/nginx 2MB
       layer; step Harden; takes 1s; deletes /etc/nginx/default.conf

3. **A missing first slash drops a dependency.** A step with `reads usr/bin/gcc` moves above the one
   that adds `/usr/bin/gcc`, with no refusal or flag.
4. **A move with millions of flags could run out of memory, and lose unsaved work.** Putting 100,000
   further files before 50 readers took 5 s and 2.2 GB. README.md gives 17 GB for 500.
5. **`h` leaves small private files listed,** though its ticket makes no exception. That's the open
   question in NOTES.md, and it's the safer choice. A layer's Details don't mark the file as private,
   so `/key (3.0 kB)` stands unexplained above "Hidden: 1 file under 1 MB".
