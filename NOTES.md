# Notes

## Open questions about the spec
- **May a pack wait on a table between two actors?** The spec says that swaps happen only while both are offstage, so for now it may not. Both are offstage from when it starts to come off one until it's on the other. A table would sometimes cover more lines.
- **May a third actor hold a pack, or a giver wear it across backstage?** For now neither: a pack goes only to someone who will speak with it, and comes off where its wearer left. So if Ada leaves left, and Ben's only break is a short one on the right much later, one of them goes without, though she could have walked round and waited for him.
- **Should a swap that fits only to a fraction of a second count?** Times are rounded toward more time onstage, so a gap from 1:07.5 to 2:37.5 is too short for a change of 1m30s. Allowing it would mean printing fractions, or a start that's up to a second early.
- **Should a new name in a later block be questioned?** For now it's a new actor. So a misspelled name makes two people of one, and the plan may take a pack off one while the other is onstage. A list of the cast at the top would catch that.
- **Where does an actor enter?** The spec only has letters for exits. A bar may begin with a letter too. Without one, the actor enters where they last left. A first entrance with no letter could be on either side, so it's allowed the time to cross.
- **Who goes without when the packs run out?** Every speaking appearance counts the same, and length breaks ties. There's no way to favor a lead.
- **How large is the crew?** The spec doesn't say, so any number of swaps may go on at once. With a cast of 40, one wing may have four or five.

## Rules that must always hold
1. No microphone is on two actors at once.
2. A swap happens only while both actors are offstage. A silent appearance counts as onstage.
3. Every handover allows the stated changing time, and the crossing time if the pack changes wings.
4. Every speaking appearance has a microphone from entrance to exit, or is listed at the top of the plan.
5. The plan uses no more packs than the theater has, and nobody wears two at once.
6. Nobody goes without a microphone if the rules here allow a plan that leaves fewer uncovered. If the search couldn't make sure of that, the plan says so.

## Other rules
- An actor who leaves by one wing and enters by the other is left the crossing time as well as any change. They may cross while the pack does. A crossing that involves no swap isn't checked, and one that's made onstage takes only as long as its bar.
- An actor's last pack is off, with its change over, before the change for their next begins.
- A pack goes only to an actor who will speak with it. It may be worn through silent appearances, and its last wearer keeps it to the end.
- First fittings are done before the show, and take none of its time.
- A swap starts as early as it can in its break.
- Spare packs are used if that saves a swap or a crossing.
- A swap's "Scene" is the one that it starts in. "First due on" is whichever of its two actors enters next, or the taker if they enter together.
- In the chart by microphone, a column that has any part of a swap shows `*`. A swap that takes no time, between two columns, has no mark.
- Names match from block to block whatever their case, the width of their spaces and any invisible characters. No actor can be called Scene.
- A comment is a line whose `#` stands alone, so `#2 Sailor` is an actor.
- A heading whose name ends in a larger unit than its length has, such as `Harbor 8m 30s` or `Inn 1 hr 5m`, is refused, since that could be one length. `Scene 3h: 5m` and `The 1920s 8m` are fine.
- A chart is refused at its first mistake. That includes a scene that isn't as wide as its heading, a tab within a line, a line break other than LF or CR LF (even in a comment), and two bars of one actor that overlap once they're rounded to seconds.
