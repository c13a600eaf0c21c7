# Notes

## Rules that must always hold
1. No microphone is on two actors at once, and nobody wears two. An actor's last pack is off, with its change over, before the change for their next begins.
2. The plan uses no more packs than the theater has.
3. Both actors are offstage for all of a swap, from when the pack starts to come off one until it's on the other. A silent appearance counts as onstage.
4. Every handover allows the stated changing time, and the crossing time if the pack changes wings.
5. With a crew, every job has a dresser of its own wing, and no dresser has two jobs at once. Waiting for a dresser breaks no other rule.
6. Every speaking appearance has a microphone from entrance to exit, or is listed at the top of the plan and of each dresser's copy, however long that list is.
7. Nobody goes without a microphone if the rules here and in README.md allow a plan that leaves fewer uncovered. If the search couldn't make sure of that, the plan says so, and so does each dresser's copy.
8. A chart always gets the same plan, with or without `--for`. A dresser's copy has every job that this plan gives them, with the same times and pack, and nobody else's.
9. A chart gets neither a plan nor a dresser's copy if it names an actor who has no row under its first headings, or breaks one of README.md's rules for dressers' names, lengths in a scene's name, repeated headings, headings with no rows or rows that begin with `#`.

## Other rules

### Planning
- A swap that fits only by a fraction of a second doesn't fit. A gap from 1:07.5 to 2:37.5 is too short for a change of 1m30s.
- An actor who has to change wings around a swap may cross while the pack does. A crossing that's made onstage takes only as long as its bar.
- A pack may be worn through silent appearances, and its last wearer keeps it to the end.
- First fittings take none of the show's time.
- A swap starts as early as it can in its break, given the other swaps' times. With a crew, that's as soon as its wings each have a dresser to spare for all of it, even if that changes who does the other jobs.
- A job that takes no time needs a dresser who isn't in the middle of another. They can do any number of those in the second when a longer job starts or ends, even if the longer one is above them on the list.

### Printing
- A swap's "Scene" is the one that it starts in. "First due on" is whichever of its two actors enters next, or the taker if they enter together.
- In the chart by microphone, a column that has any part of a swap shows `*`. A swap that takes no time, between two columns, has no mark. A start time that's wider than its scene is left blank.

### Reading a chart
- Names match whatever their case, the width of their spaces and any invisible characters. No actor can be called Scene, but one can be called None.
- In a dresser's name, a word ends at a space, period, hyphen or apostrophe, so `Jo-and-Pat` is refused. Either curly apostrophe will do, and so will a no-break hyphen, but a dash won't. `none` is matched as a name is.
- A digit of any script counts in a dresser's name, in a length within a scene's name, and after a row's `#`. A heading's own length takes only 0 to 9.
- In looking for repeated headings, `90s` and `1m30s` are the same length, and a colon is part of a scene's name.
- A line that doesn't end with `|` is a comment if its first word is all `#`s, so `#note` is refused.
- A chart is refused for a scene that isn't as wide as its heading, a tab within a line, a line break other than LF or CR LF within a line (even in a comment), or two bars of one actor that overlap once they're rounded to seconds.
- A chart with several mistakes is refused for the first, with these details:
  - Within a crew line, `isn't a dresser's name` gives way to any other mistake.
  - A bar that reaches the end of its row has lost its exit only once its actor's next row, a whole block or the end of the chart has failed to carry it on. Headings have no rows only once the next headings or the end of the chart is reached. A mistake that's met before then comes first, so if a bar runs on under a misspelled name, the name is reported. If it runs on into headings with no rows, the bar is reported, since it's higher up.
  - A missing setting or crew line comes after any mistake that stops the reading. A bar with no exit doesn't stop it, unless more is drawn for that actor.
