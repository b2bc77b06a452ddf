# Notes

## Open questions
None.

## Rules that must always hold
1. No step is moved above one that makes a file it reads, by name or through a folder, even if an
   earlier maker would still supply it. Every step finds a file at each path that it reads.
2. Moving and grouping never lose, repeat or alter a step, and a refused move changes nothing.
3. A move is refused or flagged if it changes the final files, the files that a step reads, the
   version of any of those, or which folders are added over one.
4. A file deleted or replaced in a later layer still counts as shipped.
5. Every private file that any layer ships is exposed, whether it lingers or is in the final image,
   and even while small files are hidden.
6. An update is charged for every step that it changes and for everything after it. A change to a
   source changes every step that reads it or a folder around it.
7. Taking a suggestion keeps every rule of a move, neither adds nor clears a flag, and gives the
   totals that its row shows. No private file lingers in one, however many steps there are.
8. `h` changes no total, flag or saved plan, and pressing it twice gives the reports that I had. The
   Hidden line gives the number and total size of just the files that its report left out.
9. What I write is kept as I wrote it. A paste keeps every line break and adds none, a path is read
   as written or the plan is refused, and saving loses nothing.
10. What I save opens again as the order I saw.

## Other rules that a user would notice
Moves and flags:
- A refusal names the file itself, and not the folder that's read.
- A layer that loses its last step disappears.
- If a move puts a step below the maker of a file that it then reads, only undo takes that move back.
- A file with no version differs from any other step's.
- Flags about folders come after the others for the final image, or for the same reader.

Costs:
- Updates don't change sizes or durations.
- A change to a file reruns a step that adds it, even if that step then deletes it.
- A kB is 1,000 bytes, and a KiB 1,024. Times are shown rounded down, but added up exactly.
- An update's earlier cost isn't mentioned if rounding makes it look the same.

Plans and the editor:
- A plan is refused, with the line, if it can't be built, if two steps have one name, or if it names
  a step that it doesn't list, or a path in the image that covers no listed file. So a misspelled
  private file can't pass as safe.
- A plan is refused if its sizes or durations, times its updates, pass 2^63 bytes or milliseconds.
- Editing the text is listing, not moving. It may put steps in any order that can be built. If there
  are flags, they have to be accepted first, and undo brings them back.
- The order "as listed" is the file as opened, or the last edit of its text. Saving doesn't renew it.
- Escape or Ctrl-C in the editor discards typing only while the warning about that is on the screen.

Saving and quitting:
- Saving keeps comments and wording. It puts one blank line between blocks, ends lines with LF, and
  moves any history or `private` line that was between steps to below them.
- Saving an order that has flags asks first. So does overwriting a file that something else changed.
- Once a save has failed or found the file changed, every order counts as unsaved until one succeeds.
  Once a save has succeeded, `q` doesn't look at the file again.
- Quitting with unsaved work asks first, even by Ctrl-C in another dialog. Ctrl-C at that question, or
  a signal, ends the program without saving.

Suggestions and hiding:
- A suggestion may put other steps in the first step's layer. Steps that share a layer in a
  suggestion are in their present order.
- Taking a suggestion that is the present order leaves the selection alone, even on a layer.
- `h` leaves a report scrolled where it was, unless it changes what that report lists.
