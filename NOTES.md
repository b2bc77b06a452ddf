# Notes

## Open questions
- **What if two steps make the same file?** The spec says that no step goes before "one that makes a
  file it needs". That's taken at its word: a step is never moved from below any maker of that file
  to above it, even if an earlier maker would still supply the file. A plan may still list a second
  maker below the reader, and the reader may move below it. That's flagged, and only undo takes it
  back.
- **Is a file's version only its label?** A step that now reads another version of a file may build
  something else under the same label, so that's flagged too.
- **What does an update cost?** The spec gives no formula. Here it rebuilds the first layer that it
  touches, whole, and every later one, and one server downloads all of those layers. Updates don't
  change sizes or durations.

## Rules that must always hold
1. No step is placed before one that makes a file it needs, and every step finds the files it reads.
2. Moving and grouping never lose, repeat or alter a step, and a refused move changes nothing.
3. A file deleted or replaced in a later layer still counts as shipped.
4. Every private file that any layer ships is exposed.
5. An update is charged for the step that it changes and for everything after it.
6. Any move that changes the final set of files or their versions is flagged.
7. What I save opens again as the order I saw, and saving loses nothing that I wrote.

## Other rules that a user would notice
- Costs and flags are compared with the order "as listed": the file as opened, or the last edit of
  its text. Saving doesn't renew that.
- Editing the text is listing, not moving. It may put steps in any order that can be built. If there
  are flags, they have to be accepted first, and undo brings them back.
- Saving an order that has flags asks first. So does overwriting a file that something else changed.
- Quitting with unsaved work asks first. A second Ctrl-C, or a signal, ends the program without saving.
- A move is also refused if a file would be deleted before a step reads it.
- A plan is refused, with the line, if it can't be built, if two steps have one name, or if it names
  a step or a file in the image that it doesn't list. A misspelled private file can't pass as safe.
- A plan is refused if its sizes or durations, times its updates, pass 2^63 bytes or milliseconds.
- Two files differ if their versions or sizes do. A file with no version differs from any other
  step's.
- A private file is exposed wherever it ships, including in the final image.
- A layer that loses its last step disappears.
- Saving keeps comments and wording. It puts one blank line between blocks, ends lines with LF, and
  moves any history or `private` line that was between steps to below them.
- A kB is 1,000 bytes, and a KiB 1,024. Times are shown rounded down, but added up exactly.
