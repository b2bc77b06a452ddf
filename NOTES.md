# Notes

## Open questions
None.

## Rules that must always hold
1. No step is moved above one that makes a file it reads, by name or through a folder, even if an
   earlier maker would still supply it. Every step finds a file at each path that it reads.
2. Moving and grouping never lose, repeat or alter a step, and a refused move changes nothing.
3. A file deleted or replaced in a later layer still counts as shipped.
4. Every private file that any layer ships is exposed, even while small files are hidden.
5. An update is charged for the step that it changes and for everything after it.
6. Any move that changes the final set of files or their versions is flagged.
7. What I save opens again as the order I saw, and saving loses nothing that I wrote.
8. Any move that changes what a step reads is refused or flagged.
9. A move that changes which folders are added over a final file, or over a file that a step reads,
   is refused or flagged.
10. A change to a source is charged to every step that reads it or a folder around it.
11. Taking a suggestion keeps every rule of a move, and neither adds nor clears a flag.
12. No private file lingers in a suggestion, however many steps there are.
13. A suggestion's row shows the totals that I get by taking it.
14. The Hidden line gives the number and total size of just the files that its report left out.
15. `h` changes no total, flag or saved plan, and pressing it twice gives the reports that I had.
16. A paste into the editor keeps every line break, and adds none.
17. A path is read just as I wrote it, or the plan is refused.
18. A faster move gives the same totals, flags and refusals.

## Other rules that a user would notice
- Costs and flags are compared with the order "as listed": the file as opened, or the last edit of
  its text. Saving doesn't renew that.
- Editing the text is listing, not moving. It may put steps in any order that can be built. If there
  are flags, they have to be accepted first, and undo brings them back.
- Escape or Ctrl-C in the editor discards typing only while the warning about that is on the screen.
- Saving an order that has flags asks first. So does overwriting a file that something else changed.
- Once a save has failed or found the file changed, every order counts as unsaved until one succeeds.
- Once a save has succeeded, `q` doesn't look at the file again.
- Quitting with unsaved work asks first, even by Ctrl-C in another dialog. Ctrl-C at that question, or
  a signal, ends the program without saving.
- A move is refused if a file that any step now finds would be deleted before that step reads it.
  A refusal names the file itself, and not the folder that's read.
- A step may not pass the maker of a file that it would find only after the move. Say that a layer
  replaces a file and then deletes it. A reader of its folder can't move above that layer, if it would
  then find the earlier copy.
- A step that adds a file and then deletes it isn't that file's maker, so a reader may pass it. A
  change to the file still reruns it.
- A change to a folder of sources also reruns the steps that read anything inside it.
- A move that makes a step find a further file, or another version, is flagged once for each step
  and file, even if the final labels are the same. If the step is now below that file's maker, only
  undo takes the move back.
- An update rebuilds the first layer that it touches, whole, and every later one, and one server
  downloads all of those layers. Updates don't change sizes or durations.
- A plan is refused, with the line, if it can't be built, if two steps have one name, or if it names
  a step that it doesn't list, or a path in the image that covers no listed file. A misspelled private
  file can't pass as safe.
- A plan is refused if its sizes or durations, times its updates, pass 2^63 bytes or milliseconds.
- Two files differ if their versions or sizes do. A file with no version differs from any other
  step's.
- A flag about folders names one step, even if several differ. If any is newly over the file, it's
  one of those. These flags come after the others for the final image, or for the same reader.
- A private file is exposed wherever it ships, including in the final image.
- A suggestion may put other steps in the first step's layer. Steps that share a layer in a
  suggestion are in their present order.
- Taking a suggestion that is the present order leaves the selection alone too, even on a layer.
- `h` leaves a report scrolled where it was, unless it changes what that report lists.
- A layer that loses its last step disappears.
- Saving keeps comments and wording. It puts one blank line between blocks, ends lines with LF, and
  moves any history or `private` line that was between steps to below them.
- A kB is 1,000 bytes, and a KiB 1,024. Times are shown rounded down, but added up exactly.
