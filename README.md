# Build Layer Order

A server's image is built in layers. Changing one step means rebuilding and downloading its layer and
every later one, and a file that a later layer deletes is still shipped in the earlier one.

This terminal program helps you choose a better order. You list the build's steps and its history of
updates in a text file, called a *plan*. As you reorder the steps and group them into layers, it shows
what that history would have cost, and which private files the image gives away. It refuses a move
that would break the build, flags one that changes the final files, and can suggest the best order.

## Try it
Build the program, and open a copy of the example plan.

    stet build
    cp examples/web-server.plan web.plan
    tmp/main web.plan

On a terminal of 80 columns and 24 rows, you see the totals, the outline of layers and steps, and a
report. `?` explains each column.

```
             Rebuilding  Downloads     Image  Lingering  Private  Flags
 As listed       1h 44m     6.2 GB  669.0 MB   369.0 MB   1 file
 This order      1h 44m     6.2 GB  669.0 MB   369.0 MB   1 file      0
╭ web.plan ────────────────────────────────────────────────────────────────────╮
│Step                            Takes     Size  Lingers Runs     A patch here │
│Layer 1                           25s  92.0 MB   5.0 MB    1 10m 34s 669.0 MB┃│
│  Unpack Debian                   25s                                        ┃│
│Layer 2                           53s  10.0 MB   4.0 MB    9 10m 09s 577.0 MB┃│
│  Copy the app's source            3s                                         │
│  Install OpenSSL                 50s                                         │
│Layer 3                        2m 11s 240.0 MB 240.0 MB   10  9m 16s 567.0 MB │
│! Copy the deploy key              1s                                         │
│  Install the compiler         2m 10s                                         │
╰──────────────────────────────────────────────────────────────────────────────╯
╭ [1 Details]  2 History   3 Leftovers   4 Changes  ───────────────────────────╮
│Layer 1 ships 3 files                                                         │
│/usr/bin/apt (12.5, 74.0 MB)                                                  │
│/usr/lib/libc.so (2.36, 13.0 MB)                                              │
│/usr/lib/libssl.so (3.0.11, 5.0 MB), though replaced in layer 2 by “Install   │
│OpenSSL”                                                                      │
│                                                                              │
╰──────────────────────────────────────────────────────────────────────────────╯

J K move  n new layer  m merge  b best  u undo  e edit  s save  ? help  q quit
```

**Find the leak.** The totals count one private file. Press `3` to see the files that *linger*, which
means that they're shipped though a later layer deletes or replaces them.

```
╭  1 Details   2 History  [3 Leftovers]  4 Changes  ───────────────────────────╮
│Private: /root/.ssh/deploy_key (3.0 kB) ships in layer 3, though deleted in  ┃│
│layer 5 by “Remove the deploy key”                                           ┃│
│/usr/bin/gcc (12.2, 240.0 MB) ships in layer 3, though deleted in layer 5 by ┃│
│“Remove the build tools”                                                      │
│/build/packages (120.0 MB) ships in layer 4, though deleted in layer 5 by     │
│“Remove the build tools”                                                      │
╰──────────────────────────────────────────────────────────────────────────────╯
```

**Fix it by hand.** Press ↓ until "Remove the deploy key" is selected, and press `m` twice to merge
its layer with the two above. The key is then added and deleted in one layer, so it's no longer
shipped, and the history's downloads fall from 6.2 GB to 2.6 GB.

**Or ask for a suggestion.** Press `u` twice to undo those merges, and then press `b`.

```
╭ Suggestions ─────────────────────────────────────────────────────────────────╮
│          Rebuilding  Patches  Downloads     Image  Layers  Private           │
│ Present      1h 44m  54m 11s     6.2 GB  669.0 MB       6        1           │
│ 1            1h 27m  50m 46s   712.0 MB  305.0 MB       6        0           │
│ 2           56m 10s  34m 58s     1.3 GB  665.0 MB       8        0           │
│ 3           56m 25s  32m 33s     1.4 GB  665.0 MB       8        0           │
│ Patches is the rebuilding for security patches alone.                        │
│                                                                              │
│ 1  Least downloading, then least rebuilding                                  │
│ 2  Least rebuilding, then least downloading                                  │
│ 3  Fastest security patches, then as 2                                       │
│                                                                              │
│ 1 2 3 take that suggestion  Esc go back                                      │
╰──────────────────────────────────────────────────────────────────────────────╯
```

Press `1` to take the first, which cuts the downloads to 712.0 MB and stops the key shipping. Then
press `s` to save the new order in web.plan, and `q` to quit.

## Keys
| Key | What it does |
|-|-|
| ↑ ↓ or `k` `j` | Selects a step or a layer |
| `K` `J` or Shift-↑ ↓ | Moves it. At the edge of its layer, a step first joins the next one |
| `n`, `m` | Starts a new layer at this step, or merges this layer with the one above |
| `b` | Suggests the best order and layers. `1`, `2` or `3` then takes a suggestion |
| `u`, `r` | Undoes, redoes |
| `1` to `4`, Tab | Shows details, each update's cost, leftovers or flags. Tab goes there to scroll |
| `h` | Hides files under 1 MB from Leftovers and a layer's Details, or shows them again |
| `e` | Edits the plan's text. Ctrl-S applies it |
| `s`, `q`, `?` | Saves, quits, or explains the keys and columns |

## Writing a plan
To start a plan of your own, name a file that doesn't exist and press `e`, or write it in any editor.

```
private /root/.ssh

layer

step Unpack Debian
  takes 25s
  adds /usr/lib/libssl.so 5MB 3.0.11
  adds /root/.ssh/key 3kB

layer

# A comment moves with the step below it.
step Compile
  takes 3m20s
  reads src /usr/lib/libssl.so /root/.ssh/key
  adds /srv/server 38MB
  deletes /root/.ssh

patch OpenSSL handshake crash
  changes /usr/lib/libssl.so

update Release 4.1
  reruns Compile
```

### Steps
Each `layer` line starts a new layer. A `step` has a name and a `takes` line for its duration, and any
number of `reads`, `adds` and `deletes` lines. It reads first, and then adds and deletes in the order
written. It *makes* the files that it adds and doesn't then delete.

A step reads the files that are there when it runs. Each path that it reads in the image has to cover
at least one by then, but a folder needs no `adds` line of its own.

`adds` takes a path, a size and perhaps a version. A size with no unit is in bytes, and these slips
are refused:
- `12 240MB` looks the wrong way round. If you mean it, write `12B 240MB`.
- `240 MB` has a space in its size, so write `240MB`.
- `240 megabytes` spells out its unit. That goes for any version that ends in "byte" or "bytes",
  whatever its capitals, after a size with no unit. Other words stay versions, so `240 megs` is 240 B.

### Private files and the history
A `private` line names the files that shouldn't be shipped.

A `patch` is a security patch, and an `update` is anything else. Below either, `changes` reruns the
steps that add that file or read that source, and `reruns` names one step.

### Paths and folders
A path that starts with `/` is in the image. Any other is a *source*, such as your code. So
`reads usr/bin/gcc` is a source, even if a step adds `/usr/bin/gcc`.

In `reads`, `deletes`, `private` and `changes`, a folder covers all that's listed inside it. Only
whole names count, so `/app` doesn't cover `/app-cache`. In `reads` and `changes`, `.` or `./` is the
folder that holds every source, and it covers nothing in the image. `/` alone is refused, so name the
folders inside it.

One `adds` line may stand for a whole folder, but it counts as one file. It doesn't make, replace,
bring back or ship any file inside it, so **a private file has to be listed in every step that adds
it**.

There are no patterns. A path with `*` is refused, even in quotes, so list the files or name their
folder. Other characters, such as `[`, are ordinary.

### Quotes and comments
Put quotes around a path or a version that has spaces, as in `"docs/my notes"`, `"what's new.md"` or
`'a "b".md'`. A `'` or `"` is a quote only where it begins a word. It runs to the next of its kind,
which must end the word, and what's between is taken as written. Any other apostrophe is ordinary, as
in `docs/what's-new.md`, and so is a backslash, even in quotes. Nothing is escaped, so **a path can't
have both kinds of quote**.

A plan is refused for a quote that isn't closed, for text straight after a closing quote, and for an
unquoted word that has `"` in it or ends in a backslash.

A line that starts with `#` is a comment. A word that starts with `#` also begins one after a
duration, a size, a version or a path. In a step's name or an update's title, `#` is part of it.

### Pasting
A paste into the editor keeps every line break, and LF, CR and CRLF each count as one. That needs a
terminal with bracketed paste, as most have. In any other, a paste is taken for typing.

## Costs, refusals and flags
An update rebuilds the first layer that has a step it changes, whole, and every later one, and one
server then downloads all of those layers. The totals add that up over the history, both for the order
as you listed it and for the present one.

A move is refused if it would put a step above one that makes a file it reads, or leave a step without
a file that it now finds.

Any other move is made, but it's *flagged* if the final image, or what a step reads, is no longer as
it was listed. Press `4` to see the flags.

A later step that adds a folder around a file may overwrite it. So a move is also flagged if it
changes which steps have done that since the file was last added, in the final image or when a step
reads it. That's for flags alone, and has no bearing on refusals, costs, leftovers or private files.

## Suggestions
`b` makes three suggestions: for the least downloading, for the least rebuilding and for the fastest
security patches.

They're worked out from the present order, over the whole history, and exact amounts are compared.
Among equals, the smaller image wins, and then the one that disturbs the fewest pairs of steps. A
pair is disturbed, once, if its steps change places, come to share a layer or stop sharing one. The
same plan always gives the same suggestions, and any that is the present order is marked so.

A suggestion may reorder and regroup the steps, within these rules:
- The first step stays first, since it's the base image.
- Two steps are *tied*, and keep their order, if they use the same path in the image or one's path
  is inside the other's, unless both uses are reads or both are deletes. A use is a read, an add or
  a delete. A file that a step adds and then deletes counts as deleted. Sources tie nothing.
- No private file lingers, whatever that costs, so a suggestion may cost more than the present
  order. None can remove a private file from the final image, and the dialog counts those.

With up to 14 steps, each suggestion is the best that these rules allow. With more, it may miss the
best, and the dialog says so. It still tries other orders, and no allowed grouping of its order
ranks better. If no private file lingers in the present order, a suggestion never ranks below it.

Taking a suggestion is one move, which one `u` takes back. It leaves "As listed" and your flags as
they were, and it's unsaved until you save. The selected step stays selected, and if a layer was
selected, its first step now is. Taking the present order changes nothing.

## Hiding small files
After `h`, Leftovers and a layer's Details leave out the files that are under 1,000,000 bytes, and a
report that has left any out ends with a line such as this:

    Hidden: 4 files under 1 MB, 1.3 MB in all.

**A private file is never hidden,** however small it is, and that line doesn't count it. A file that's
left out for two layers counts twice. A layer's heading, the totals, the outline and the other reports
still count every file.

Hiding is off at the start, and stays as you set it until you quit. It isn't a move, so `u` doesn't
take it back, and it isn't saved.

## What's proved
The proofs start from the steps, private files and updates as they were read from the plan, and stop
at the numbers and lists that the screen is drawn from.

**They cover only the files that each step lists.** A folder with one `adds` line counts as one file.
So a private file inside it isn't found, and a move that lets it bring back a deleted file isn't
flagged.

### Moves
- Every step finds a file at each path that it reads in the image, as listed and after every move.
  No two steps have one name.
- No move puts a step above one that makes a file it reads, by name or through a folder, before or
  after the move. Nor does it leave any step without a file that it found. A change of places is
  refused for nothing else. A step doesn't count as making a file that it adds and then deletes.
- When two steps or two layers change places, every step still shares a layer with the same others.
  A split, a merge, or a step that leaves its layer changes just that grouping, and is turned down
  only if it would change nothing.
- No move loses, repeats or alters a step, and a refused move leaves the order and layers alone.

### Costs and private files
- Every step is in exactly one layer. A layer ships just what its own steps leave, and its size
  counts all of that, whatever later layers delete.
- A file lingers just when a later layer deletes or replaces it, and the first step to do so is the
  one that's blamed. A layer's lingering size is the sum of those files.
- The private files found in a layer are just those that it ships, even if a later layer deletes
  them. The total counts each one once.
- Each update is charged the time and size of every layer from the first that has a step it changes.
  The totals are the sums of those charges, of the patches' times, and of the layers' sizes and
  lingering sizes.
- Looking up a changed source finds every step that reads it or a folder around it, such as `.`.

### Flags
- There's one flag for each final file that differs from the listed order's, one for each step and
  file that it reads differently, and no others. Each says what was there and what is now.
- A file differs if it's new, gone, or of another version or size. It also differs if the steps that
  may overwrite it, by adding a folder around it, aren't the same ones. That flag names a step that
  now may overwrite it, or else one that no longer may.
- A move never changes which order counts as listed.
- After any move, edit, undo or redo, the costs, private files and flags are those of the present
  order. Asking to save or edit an order that has flags doesn't go straight ahead.

### Suggestions
- An order that keeps tied steps in order makes the same image, and every step reads the same. So
  taking a suggestion loses, repeats or alters no step, puts none above one that makes a file it
  reads, and leaves none without a file that it found.
- After taking one, the flags are for the same files, readers and versions as before.
- Each suggestion rearranges the present plan's steps, and taking one gives its order, its layers and
  its totals. That it's the best for the present order is only tested.

### Hiding
- Of the files that a report would list, hiding leaves out just those that are under 1 MB and aren't
  marked as private. The rest keep their lines and order, and the number and size that are hidden are
  those of the files left out. That a report marks its private files is only tested.
- Turning hiding on or off doesn't change the plan, its totals, its flags, whether it's saved, or what
  undo and redo go back to.

### What's checked as it runs
Every suggestion is checked before it's shown: that the first step stays first, that tied steps keep
their order, and that no private file lingers. Those checks are proved to miss nothing. The program
also checks, as it runs, that a move is made on a row of the outline and that each update changes some
step. A failed check would cancel that key and say so, and it isn't proved that it never crashes.

## What's only tested
- Reading a plan is only tested. That includes its quotes and sizes, what each step adds and deletes,
  which files are private, and which steps an update changes, apart from that one rule about looking
  up a source.
- Tests check that a saved plan opens as the same order, with all its comments.
- They check that the search always passes the checks above, ties no steps needlessly, and ranks as
  well as this page says. They also cover which suggestion is marked as the present order, and the
  count of final private files.
- They check that each report gives the hiding rule the right files, sizes and private marks, and puts
  its answer in the Hidden line. They also cover that hiding stays as it was set, and when a report
  scrolls to its top.
- What each key or paste does is only tested, as are where the selection goes and which order undo and
  redo go back to.
- So are the names in a refusal, the notice of what the last move changed, the order of the flags, the
  `!` beside a step, the Runs column, and all the wording and drawing.

Plans are drawn at random, with folders, sources, private paths, updates and files with no version.
From their text to their moves, refusals, charges, leftovers, hidden files and flags, they're compared
with a slow model that shares none of the program's rules. For up to six steps, that model also ranks
every allowed order and grouping, to check the best suggestion. Saving is tried with crashes, a full
disk and two copies at once.

## Limits
The tests hold the program to these times, on plans of up to 500 steps, 100,000 files and 5,000 patches.

| Action | It may take | It usually takes |
|-|-|-|
| Opening a plan, even if its patches change 100,000 sources that every step reads | 2 s | 0.4 s, in up to about 200 MB |
| A move, undo or redo that makes few flags or none | 3 s | 0.2 s |
| The same, if steps list their folders as a package manager does, and all read around them | 3 s | 0.5 s, or 1 s to pass hundreds of steps |
| Suggestions for up to 40 steps | 2 s | 1 s or less |
| Suggestions for 500 steps | 10 s | about 1 s |

The search for suggestions stops after a fixed amount of work, so with hundreds of steps it tries few
orders besides the handful that it builds first. With 3,000 steps it takes 10 s.

Two kinds of plan cost far more:
- **Hundreds of steps read one huge folder.** One flag is kept for each step and file, so a move that
  puts 100,000 further files before 500 readers takes half a minute and 17 GB. One that adds a folder
  over those files has as many flags. Such a move could run out of memory and lose unsaved work. While
  those flags stand, each further move works them out again.
- **Hundreds of steps delete one huge folder.** Deleting a folder costs time for every file that's
  listed in it. If all 500 steps delete a folder of 100,000 files, opening, `b` and each move take
  about 10 s, and 3.6 GB.
