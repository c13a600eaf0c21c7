# Notes

## Open questions about the spec
- Should the rule for a row that begins with `#` ignore invisible characters? The ticket ignores only spaces around it, and has every other chart keep its answer. So `# 2 Sailor |=L  |` with a zero-width space after its last `|` is still dropped as a comment, and `#Ada` with one before its `#` is still an actor.

## Rules that must always hold
1. No microphone is on two actors at once.
2. A swap happens only while both actors are offstage. A silent appearance counts as onstage.
3. Every handover allows the stated changing time, and the crossing time if the pack changes wings.
4. Every speaking appearance has a microphone from entrance to exit, or is listed at the top of the plan, and of each dresser's copy.
5. The plan uses no more packs than the theater has, and nobody wears two at once.
6. Nobody goes without a microphone if the rules here allow a plan that leaves fewer uncovered. If the search couldn't make sure of that, the plan says so, and so does each dresser's copy.
7. No plan is printed for a chart that names an actor who has no row under its first headings.
8. With a crew, every job has a dresser of its own wing, and no dresser has two jobs at once. Waiting for a dresser breaks none of the rules above.
9. A chart always gets the same plan. Planning for a crew changes neither the plan nor the speed of a chart without crew lines.
10. A dresser's copy has every job that the full plan gives them, with the same times and pack, and nobody else's. `--for` changes nothing about the plan itself.
11. A chart that breaks one of README.md's rules for dressers' names, lengths in a scene's name, repeated headings, headings with no rows or rows that begin with `#` gets neither a plan nor a dresser's copy.

## Other rules
- A pack never waits on a table or with a third actor, and comes off in the wing where its wearer left, even if that costs a line. Both actors are offstage from when it starts to come off one until it's on the other.
- Times round toward more time onstage, so a swap that fits only by a fraction of a second doesn't fit. A gap from 1:07.5 to 2:37.5 is too short for a change of 1m30s.
- Without a letter, an actor enters where they last left. A first entrance without one is allowed the time to cross.
- Every speaking appearance counts the same, whoever makes it, and length breaks ties.
- Without crew lines, any number of swaps may go on at once.
- A job that takes no time needs a dresser who isn't in the middle of another. They can do any number of those in the second when a longer job starts or ends, even if the longer one is above them on the list.
- A crossing that involves no swap isn't checked.
- An actor who leaves by one wing and enters by the other is left the crossing time as well as any change. They may cross while the pack does. A crossing that's made onstage takes only as long as its bar.
- An actor's last pack is off, with its change over, before the change for their next begins.
- A pack goes only to an actor who will speak with it. It may be worn through silent appearances, and its last wearer keeps it to the end.
- First fittings are done before the show, and take none of its time.
- A swap starts as early as it can in its break, given the other swaps' times. With a crew, that's as soon as its wings each have a dresser to spare for all of it, even if that changes who does the other jobs.
- Spare packs are used if that saves a swap or a crossing.
- A swap's "Scene" is the one that it starts in. "First due on" is whichever of its two actors enters next, or the taker if they enter together.
- In the chart by microphone, a column that has any part of a swap shows `*`. A swap that takes no time, between two columns, has no mark. A start time that's wider than its scene is left blank.
- A dresser's copy keeps the whole `!!!` warning, however long it is.
- Names match from block to block whatever their case, the width of their spaces and any invisible characters. No actor can be called Scene.
- In a dresser's name, a word ends at a space, period, hyphen or apostrophe, so `Jo-and-Pat` is refused. Either curly apostrophe will do, and so will a no-break hyphen, but a dash won't. `none` is matched as a name is, and an actor may still be called None.
- `isn't a dresser's name` gives way to any other mistake on its line, but not to one further down, or to a missing crew line.
- A line that doesn't end with `|` is a comment if its first word is all `#`s, so `#note` is refused.
- A digit of any script counts in a dresser's name, in a length within a scene's name, and after a row's `#`. A heading's own length takes only 0 to 9.
- In looking for repeated headings, `90s` and `1m30s` are the same length, and a colon is part of a scene's name.
- A chart is refused at its first mistake. That includes a scene that isn't as wide as its heading, a tab within a line, a line break other than LF or CR LF within a line (even in a comment), and two bars of one actor that overlap once they're rounded to seconds.
- A bar that reaches the end of its row has lost its exit only once its actor's next row, a whole block or the end of the chart has failed to carry it on. A mistake that's met before then comes first. So if a bar runs on under a misspelled name, the name is reported.
- Likewise, headings have no rows only once the next headings or the end of the chart is reached. If a bar runs on into such headings, the bar is reported, since it's higher up.
