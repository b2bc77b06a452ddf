# Build Layer Order

A terminal outline of the steps that build a server's image. Reorder them and group them into
layers, and it replays your history of updates to total the rebuilding and downloading. It shows the
files that linger after deletion, exposes the private ones, flags any move that changes the final
files, and saves the revised order.

    stet build
    cp examples/web-server.plan web.plan
    tmp/main web.plan

```
             Rebuilding  Downloads     Image  Lingering  Private  Flags
 As listed       1h 44m     6.2 GB  669.0 MB   369.0 MB   1 file
 This order      1h 44m     6.2 GB  669.0 MB   369.0 MB   1 file      0
╭ web.plan ────────────────────────────────────────────────────────────────────╮
│Step                            Takes     Size  Lingers Runs     A patch here │
│Layer 1                           25s  92.0 MB   5.0 MB    1 10m 34s 669.0 MB┃│
│  Unpack Debian                   25s                                        ┃│
│Layer 2                           53s  10.0 MB   4.0 MB    9 10m 09s 577.0 MB┃│
│  Copy the app's source            3s                                         │
│  Install OpenSSL                 50s                                         │
│Layer 3                        2m 11s 240.0 MB 240.0 MB   10  9m 16s 567.0 MB │
│! Copy the deploy key              1s                                         │
│  Install the compiler         2m 10s                                         │
╰──────────────────────────────────────────────────────────────────────────────╯
╭  1 Details   2 History  [3 Leftovers]  4 Changes  ───────────────────────────╮
│Private: /root/.ssh/deploy_key (3.0 kB) ships in layer 3, though deleted in  ┃│
│layer 5 by “Remove the deploy key”                                           ┃│
│/usr/bin/gcc (12.2, 240.0 MB) ships in layer 3, though deleted in layer 5 by ┃│
│“Remove the build tools”                                                      │
│/build/packages (120.0 MB) ships in layer 4, though deleted in layer 5 by     │
│“Remove the build tools”                                                      │
╰──────────────────────────────────────────────────────────────────────────────╯
```

Select "Remove the deploy key" and press `m` twice. The key is then added and deleted in one layer,
so it's no longer shipped, and the history's downloads fall from 6.2 GB to 2.6 GB.

| Key | What it does |
|-|-|
| ↑ ↓ or `k` `j` | Selects a step or a layer |
| `K` `J` or Shift-↑ ↓ | Moves it. At the edge of its layer, a step first joins the next one |
| `n`, `m` | Starts a new layer at this step, or merges this layer with the one above |
| `u`, `r` | Undoes, redoes |
| `1` to `4`, Tab | Shows details, each update's cost, leftovers or flags. Tab goes there to scroll |
| `e` | Edits the plan's text. Ctrl-S applies it |
| `s`, `q`, `?` | Saves, quits, or explains the keys and columns |

## Plans
A plan is a text file. To start one, name a file that doesn't exist and press `e`.

```
private /root/.ssh

layer

step Unpack Debian
  takes 25s
  adds /usr/lib/libssl.so 5MB 3.0.11
  adds /root/.ssh/key 3kB

layer

# A comment moves with the step below it.
step Compile
  takes 3m20s
  reads src /usr/lib/libssl.so /root/.ssh/key
  adds /srv/server 38MB
  deletes /root/.ssh

patch OpenSSL handshake crash
  changes /usr/lib/libssl.so

update Release 4.1
  reruns Compile
```

- A path that starts with `/` is in the image. Any other is a source, such as your code. Put quotes
  around one that has spaces.
- `adds` takes a path, a size and perhaps a version. One line may stand for a whole folder.
- A step reads first, and then adds and deletes in the order written.
- In `reads`, `deletes`, `private` and `changes`, a folder covers all that's listed inside it. Only
  whole names count, so `/app` doesn't cover `/app-cache`.
- A step reads the files that are there when it runs. Each path that it reads in the image has to
  cover at least one by then, but a folder needs no `adds` line of its own.
- A `patch` is a security patch, and an `update` is anything else. `changes` reruns the steps that
  add that file or read that source, and `reruns` names one step.

## What's proved
For the steps as they were read from the plan:
- A step reads a file by name or through a folder. Steps as listed are accepted just when each path
  that's read covers a file by then, and that holds after every move.
- Steps are refused a change of places just when one would go above a step that makes a file it
  reads, in its old place or its new one, or when any step would no longer find a file that it did.
- No move loses, repeats or alters a step, and a refused move changes nothing.
- Every step is in exactly one layer. A layer ships just what its own steps leave, and its size
  counts all of that, whatever later layers delete. A file is found to linger just when a later
  layer deletes or replaces it.
- The private files found in a layer are just those that it ships, and none that could be unpacked
  from the image is missed.
- An update is charged the time and size of every layer from the first that has a step it changes.
- The comparison of two orders finds every final file that's new, gone or at another version, and no
  others.

## What's only tested
Reading the plan is only tested, and that includes which files are private and which steps an update
changes. So are which move a key makes, the names in a refusal, the totals over the history, the size
of what lingers, the flags on what a step reads, and the screen that shows all of these, along with
undo, editing and saving. Moves, refusals, totals and flags are compared with a slow model, and saving
is tried with crashes, a full disk and two copies at once.

A plan of 500 steps, 100,000 files and 5,000 patches opens in about 0.4 s, and a move takes about
0.2 s. Flags add to that, since one is kept for each step and file. A move that puts 100,000 further
files before 500 readers takes half a minute and 17 GB.
