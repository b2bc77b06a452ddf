# Notes

## Open questions
- **What if two steps make the same file?** The spec says that no step goes before "one that makes a
  file it needs". That's taken at its word: a step is never moved from below any maker of that file
  to above it, even if an earlier maker would still supply the file. A plan may still list a second
  maker below the reader, and the reader may move below it. That's flagged, and only undo takes it
  back.
- **Is a file's version only its label?** A step that now reads another version of a file may build
  something else under the same label, so that's flagged too.
- **What does an update cost?** The spec gives no formula. Here it rebuilds the first layer that it
  touches, whole, and every later one, and one server downloads all of those layers. Updates don't
  change sizes or durations.

## Rules that must always hold
1. No step is placed before one that makes a file it needs, and every step finds the files it reads.
2. Moving and grouping never lose, repeat or alter a step, and a refused move changes nothing.
3. A file deleted or replaced in a later layer still counts as shipped.
4. Every private file that any layer ships is exposed.
5. An update is charged for the step that it changes and for everything after it.
6. Any move that changes the final set of files or their versions is flagged.
7. What I save opens again as the order I saw, and saving loses nothing that I wrote.
