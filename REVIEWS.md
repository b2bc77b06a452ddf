# Reviews

## 2027-01-09, at 7e3eb90
One small bug, in reading paths. Nothing was found in moves, flags, suggestions, hiding or saving.

Tried, all through the built program on a terminal:
- About 5,000 random plans of 1 to 45 steps, taking and saving each suggestion. A separate model
  checked the ties, private files and ranking, against every arrangement for up to 7 steps.
- `h` with the ticket's plan and the example, at 999,999 and 1,000,000 bytes, while scrolled, and
  through a merge, undo and a suggestion.
- Tabs, CRs, control characters and wide text in the editor and through a save. Pasted keys, and
  terminals from 1 by 1 to 140 by 30.
- Saving through a link, a dangling link, into a missing folder and over a changed file. Opening a
  plan that's cut short, doubled or not UTF-8.
- Five plans of 500 steps, 100,000 files and 5,000 patches. No key took a second, even in the editor.

Below, `;` stands for a line break.

### Bug: an apostrophe or a backslash in a path is misread, and an update can be undercharged
    step Base; takes 10s; adds /os 100MB
    layer; step Notes; takes 60s; reads docs/what's-new.md docs/who's-who.md; adds /srv/notes 50MB
    layer; step Index; takes 1s; reads docs; adds /srv/index 1MB
    update News; changes "docs/what's-new.md"

**Right:** News costs 1m 01s and 51.0 MB, from layer 2, as it does if both paths are quoted. README.md
asks for quotes only around spaces, and says that characters other than `*` are ordinary. Rule 10
charges a source to every step that reads it. Refusing the line would also be safe.

**Seen:** the plan opens with no warning, and News costs 1s and 1.0 MB, from layer 3. The Details of
Notes have one source, `docs/whats-new.md docs/whos-who.md`.

Likewise:
- `reads docs/what's-new.md # the site's news` gives the same wrong charge.
- `adds /lib/systemd/system/system-systemd\x2dcryptsetup.slice 1kB` is shown without its backslash.
- `adds /doc/what's-new 1kB` is refused, with "a quote isn't closed".

### For the owner to decide
Each follows README.md or NOTES.md, but could hurt a user.

1. **A private file inside a folder's one `adds` line isn't exposed.** With the plan below, Leftovers
   says "No layer ships a private file." A real `COPY . /app` would ship `.env`. Should it warn when
   a layer ships a folder around a private path?

       private /app/.env
       step Copy; takes 1s; adds /app/.env 1kB; step Clean; takes 1s; deletes /app/.env
       layer; step Copy all; takes 1s; reads .; adds /app 2MB

2. **A deletion can move above a folder that may bring the file back, with no flag.** Move Harden's
   layer up. Flags is 0, and `s` saves without asking. If Harden replaced the file, the same move would
   be flagged. Rule 9 covers only files that are in the final image or are read.

       step Base; takes 1s; adds /etc/nginx/default.conf 1kB
       layer; step Upgrade; takes 1s; adds /etc/nginx 2MB
       layer; step Harden; takes 1s; deletes /etc/nginx/default.conf

3. **A missing first slash drops a dependency.** A step with `reads usr/bin/gcc` moves above the one
   that adds `/usr/bin/gcc`, with no refusal or flag.
4. **A move with millions of flags could run out of memory, and lose unsaved work.** Putting 100,000
   further files before 50 readers took 5 s and 2.2 GB. README.md gives 17 GB for 500.
5. **`h` leaves small private files listed,** though its ticket makes no exception. That's the open
   question in NOTES.md, and it's the safer choice. A layer's Details don't mark the file as private,
   so `/key (3.0 kB)` stands unexplained above "Hidden: 1 file under 1 MB".
