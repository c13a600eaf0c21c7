# micswap

micswap is for a theater that has fewer body microphones, or packs, than actors who speak. You give it a chart of everyone's entrances and exits, and it plans who wears each pack and when the packs change hands. It prints any speaking appearances that are left without a microphone, a chart by microphone, and a list of swaps for each wing.

## Running it

Build the program once, and then give it a chart:

    stet release -o out/micswap
    out/micswap examples/lighthouse.txt

If you name no file, it reads the chart from standard input. To see what renting a fourth pack would do, use `--packs`:

    out/micswap --packs 4 < examples/lighthouse.txt

It exits with 0 if every speaking appearance has a microphone, 1 if some don't, 2 for a mistake in the chart or the options, and 3 if the plan couldn't be written. A chart with a mistake gets no plan, but a message that says what to mend.

## Drawing a chart

A chart is a plain text file. This one is examples/lighthouse.txt:

```
# The Lighthouse: six actors and three packs
packs: 3
change: 1m30s
cross: 1m

Scene  | Harbor 8m      | Inn 6m     | Interval 15m | Storm 9m         |
Ada    |=======L        |   =======R |              |====L      =====L |
Ben    |  ========R     |            |              |  ----====R       |
Cora   |-----L      ====|====R       |              |            R===R |
Dev    |    ===R   -----|-L          |              |=======R          |
Elif   |                | R========L |              |          ======L |
Femi   |                |     L==L   |              |------L           |
```

It begins with three settings. `packs` is how many microphones there are. `change` is the time to take one off an actor and put it on another. `cross` is the time to get from one wing to the other.

Next comes a row of headings. Each is a scene's name and then its length, such as `45s`, `8m` or `1h5m30s`, with no space in the length. An interval is a scene with nobody onstage.

Beneath the headings, each actor has a row, with a bar for each time that they're onstage. Use spaces to keep every `|` in line.

- In a row, `=` is speaking, `-` is onstage but silent, and a space is offstage. A bar with any `=` needs a microphone all the way through.
- A bar ends with its exit side, `L` or `R`. A letter's column counts as onstage.
- A bar may also begin with its entrance side, and otherwise the actor enters where they last left. A first entrance with no letter is allowed the time to cross.
- A bar can run on across `|` into the next scene.
- A scene's columns share its time equally, so widen it for finer timing. A bar is rounded outward to whole seconds.

To write a comment, begin its line with `#` and a space. To leave a row out, begin it with `##`.

For a long show, begin another row of headings further down, as examples/musical.txt does. Give it rows for just the actors who appear there, in any order. The rows under the first headings are the cast, so an actor who first appears later needs a blank row there. [The finer points of a chart](#the-finer-points-of-a-chart) come below.

## Reading the plan

That chart gets this plan:

```
!!!  2 SPEAKING APPEARANCES HAVE NO MICROPHONE
!!!
!!!  Femi  10:30 to 12:30  enters in Inn
!!!  Ada   34:30 to 37:30  enters in Storm

3 of 3 packs in use, with 7 swaps. A change takes 1:30 and a crossing 1:00.

CHART BY MICROPHONE
= speaking   - silent   . worn offstage   * swap   ! speaking with no microphone

              | Harbor 8m      | Inn 6m     | Interval 15m | Storm 9m         |
              |0:00            |8:00        |14:00         |29:00             |
NO MIC  Ada   |                |            |              |           !!!!!L |
        Femi  |                |     L!!L   |              |                  |
Pack 1  Ada   |=======L***     |            |              |                  |
        Cora  |        ***.====|====R***    |              |                  |
        Ben   |                |     ***....|..............|..----====R.......|
Pack 2  Ben   |..========R*****|            |              |                  |
        Ada   |           *****|...=======R.|..............|====L***          |
        Elif  |                |            |              |     ***..======L.|
Pack 3  Dev   |....===R***     |           *|*.............|=======R***       |
        Elif  |        ***.....|.R========L*|*             |                  |
        Cora  |                |            |              |        ***.R===R.|

BEFORE THE SHOW
Pack 1 onto Ada
Pack 2 onto Ben
Pack 3 onto Dev

STAGE LEFT SWAPS
Start   Done  Scene   Pack  Job                             First due on
 4:00   5:30  Harbor     1  Off Ada, onto Cora              Cora at 6:00
 5:30   8:00  Harbor     2  FROM RIGHT (off Ben), onto Ada  Ada at 9:30
13:30  15:00  Inn        3  Off Elif, onto Dev              Dev at 29:00
31:30  33:00  Storm      2  Off Ada, onto Elif              Elif at 34:00

STAGE RIGHT SWAPS
Start   Done  Scene   Pack  Job                          First due on
 4:00   5:30  Harbor     3  Off Dev, onto Elif           Dev at 5:30
 5:30   8:00  Harbor     2  Off Ben, CARRY LEFT for Ada  Ada at 9:30
10:30  12:00  Inn        1  Off Cora, onto Ben           Ben at 30:00
33:00  34:30  Storm      3  Off Dev, onto Cora           Cora at 35:00
```

Times count from the start of the show. A pack comes off in the wing where its wearer left, and goes on in the wing where the next will enter. Both actors are offstage from Start to Done.

A pack goes straight from one speaker to the next, and never waits on a table or with a third actor, even if that costs a line. Within those rules, the plan leaves as few speaking appearances uncovered as it can, and each counts the same, whoever makes it. Among equals, it prefers the least time uncovered, then the fewest swaps, then the fewest crossings. So it uses spare packs if they save a swap or a crossing.

On a large chart, such as one of three dozen actors, the search for that plan may be cut short. The plan says so if that could have cost an appearance its microphone. A cast of 40 in 24 scenes takes a second or two, and 200 in 80 scenes takes ten to twenty.

## Planning for your crew

Unless you name your dressers, the plan has any number of swaps going on at once. To get one that your crew can carry out, add a line for each wing, as examples/harbor.txt does. Give both lines or neither, and write `none` for a wing that has nobody.

```
packs: 2
change: 2m
cross: 1m
left crew: Sam, Mary Jo
right crew: Pat, Raj

Scene | Harbor 12m | Inn 8m |
Ada   |==L         |        |
Ben   |===L        |        |
Cora  |     L======|===L    |
Dev   |       R===R|        |
Elif  |            |  R===R |
```

With `out/micswap examples/harbor.txt`, the swap lists then say who does each job:

```
STAGE LEFT SWAPS
Start  Done  Scene   Pack  Who      Job                           First due on
 3:00  5:00  Harbor     1  Sam      Off Ada, onto Cora            Cora at 5:00
 4:00  7:00  Harbor     2  Mary Jo  Off Ben, CARRY RIGHT for Dev  Dev at 7:00

STAGE RIGHT SWAPS
Start   Done  Scene   Pack  Who  Job                            First due on
 4:00   7:00  Harbor     2  Pat  FROM LEFT (off Ben), onto Dev  Dev at 7:00
12:00  14:00  Inn        2  Pat  Off Dev, onto Elif             Elif at 14:00
```

- Every job on a wing's list takes one of that wing's dressers from Start to Done, even if it takes no time. So a pack that crosses takes one from each wing, for the whole swap. A dresser may start a job at the second when their last is done. Fittings before the show need nobody.
- Going down the list, a job goes to the first dresser on that wing's line who is free for all of it.
- If the plan without the crew lines fits the crew, that's the plan. Otherwise it's the best one that fits, by the same aims. A swap may wait, move to another break or give way to another, but none could start earlier in its break with the others left alone.
- If the plan covers fewer appearances than it would without the crew lines, the `!!!` list is followed by a line such as `With enough dressers, 2 more could be covered.` Volunteers would cover that many, with no more packs.

With a crew, the search is often cut short on a full show. The plan then says how many more appearances another might cover. That number is never too low, but may be well above what's possible. The musical, with 26 actors in 18 scenes, takes about two seconds. A cast of 100 in 50 scenes takes about ten, and 200 in 80 takes from half a minute to four minutes.

## A copy for each dresser

`--for NAME` prints one dresser's part of the plan, in place of the full report. It works with `--packs`. For the chart above, `out/micswap --for Pat examples/harbor.txt` prints this:

```
Jobs for Pat, stage right
Start   Done  Scene   Pack  Job                            With     First due on
 4:00   7:00  Harbor     2  FROM LEFT (off Ben), onto Dev  Mary Jo  Dev at 7:00
12:00  14:00  Inn        2  Off Dev, onto Elif                      Elif at 14:00
```

- The jobs are in the order and words of their wing's list. `With` names the other wing's dresser for a pack that crosses, and is otherwise blank. A dresser with no jobs gets the heading and `None.`
- If a speaking appearance has no microphone, every copy begins with the full report's `!!!` list and the lines that follow it about dressers and the search, and the exit code is 1.
- NAME matches as names on the crew lines do, and dressers' names print as they're written there. If NAME isn't a dresser, or the chart has no crew lines, it prints no plan, says something like `micswap: Kim is not in the crew` and exits with 2. A mistake in the chart is reported first.

## Limits

- A chart that has lost its last rows is still planned, with those actors offstage.
- A crossing with no swap isn't checked. An actor who leaves by the left and enters from the right a moment later draws no warning.
- The search for the best plan can be cut short, even on a tiny show if it has a crew. Once it's cut short, the order of the chart's rows can change the result.
- A wing with no dresser can cost a line, even across an interval. A pack goes on only in the wing where its wearer will enter, so a dresser in the other wing can't fit it early.
- A dresser's copy doesn't say which plan it's from, so reprint them all after any change.
- Names can't hold direction marks, which come with some pasted Hebrew or Arabic. A Turkish dotless i doesn't match its capital, so `--for IŞIK` doesn't find `Işık`.
- The rule for a row that begins with `#` ignores spaces around the row, but not invisible characters. So `# 2 Sailor |=L  |` with a zero-width space after its last `|` is dropped as a comment, and `#Ada` with one before its `#` is an actor.

## The finer points of a chart

Most of these rules refuse a chart that could be read in two ways.

### Settings
- With `--packs N`, the `packs:` line may be left out. If it's there, N is used instead, but a malformed or repeated line is still refused.

### Headings
- If a scene's name has a length anywhere in it, the name has to end with a colon, as in `The 1920s: 8m`. So `Inn 8 min. 30s` and `Inn 2m # was 10m` are refused.
- In a name, a length is a digit, any spaces, and a unit with no letter or digit straight after it, so `Act 1 S2 5m` is fine. The units are h, hr, hrs, hour, hours, m, min, mins, minute, minutes and s, in any case, and invisible characters are ignored.
- A heading's last word is always its length, so `The 1920s`, with its length forgotten, lasts 32 minutes.
- A row of headings is refused if it has the same names and lengths, in the same order, as any earlier row, so don't repeat one at the top of a new page. Names match as actors' do, and widths don't matter. A scene may still recur within a row, or in rows that otherwise differ, so a repeat with any such difference is played again.
- Every row of headings after the first needs an actor's row beneath it, so that an act's title isn't taken for an interval. Give an interval by itself a blank row. A title that has a row beneath it is a scene like any other.

### Actors
- A later row is refused, even if it's blank, unless its name has a row under the first headings. That catches a misspelling. But there's no guessing at similar names, so two spellings that both have a row under the first headings are two actors.
- An actor whose rows are all blank is allowed, and is nowhere in the plan.

### Lines that begin with `#`
- A digit straight after one `#` makes it an actor's row, as in `#2 Sailor`, and `##` leaves a row out. Any other line that begins with `#` and ends with `|`, ignoring spaces around it, is refused.
- A line that doesn't end with `|` is a comment if it begins with `#` or `##` and a space, even if it's a row that has lost its last `|` or has a remark after it.

### Dressers
- Dressers' names match as actors' names do. A chart is refused for an empty name, `none` among names, a dresser named twice or a dresser with an actor's name.
- A dresser's name begins with a letter, and has only letters of any script with their accents, digits, spaces, periods, hyphens and straight or curly apostrophes. It can't have `none`, `nobody` or `and` as a whole word, in any case. Invisible characters are ignored. So `0`, `Jo & Pat` and `none # Jo is ill` are refused.
- Whatever looks like a name is taken for one, so `TBD` is a dresser, and is given jobs.

## How far to trust it

The checks and proofs about a plan start from the chart as it was read, so they can't catch a misread chart. Apart from the opening `!!!`, they stop before the plan is turned into text.

### What is checked on every run
The program checks these rules before it prints anything, and would stop at a plan that broke one.
- No microphone is on two actors at once, and no more packs are used than there are.
- Nobody has two packs, from when one starts to go on until it's all the way off.
- A swap takes the pack off whoever is wearing it, and both actors are offstage for the whole of it.
- A pack comes off in the wing where its wearer left, and goes on in the wing where the next will enter, if that's known. Every swap allows the changing time, and the crossing time too if those wings differ.
- An actor has time to cross between a change and their last exit or next entrance, and between giving up one pack and getting the next in the same break. An entrance whose side isn't known counts as the far side.
- Every swap is a job in each wing where its pack comes off or goes on. With a crew, every job has a dresser from that wing, and nobody has two jobs at once on a wing's list.

### What is proved
- Any plan that passes that check keeps all of those rules. The claims are in src/guarantees.stet and src/plan.stet.
- For one swap between two given breaks offstage, the planner finds every start that leaves both actors enough time, and no other. That takes no account of dressers or other swaps.
- The list of appearances with no microphone has every speaking appearance that isn't covered from entrance to exit, and nothing else. The report and each dresser's copy begin with `!!!` exactly when there is one.
- The jobs picked for a dresser's copy are all those that their wing's list gives them, with the same times and pack, and no others.
- A job has a partner for the `With` column exactly when its pack crosses. That partner has the same swap on the other wing's list.
- Rounding a column's time to whole seconds never shortens it.
- No line below the second row of headings changes the size of the cast.

### What is only tested
- Reading the chart is only tested. That includes each scene's length, each bar's times and sides, and who is in the crew. It also includes every refusal, such as of a later row with a new name, a dresser who is in both wings or whose name isn't one, a heading with two lengths, headings that are repeated or have no rows, and a row that begins with `#`.
- Printing the plan is only tested, and so are the exit codes. test/audit.py reads printed plans, and follows every pack and actor through the show as a crew would. Its random shows have up to 60 actors, or 26 with a crew.
- The audit also tests that the planner ends with a plan that passes the check, that a pack goes only to someone who speaks with it, that each swap starts as early as it can, and that a wing's list has no extra or repeated jobs.
- With a crew, it tests that a job goes to the first dresser who is free, that a plan which already fits is kept, and how many more appearances enough dressers could cover.
- Finding the dresser and their wing from `--for NAME` is only tested, and so are the order, wording and layout of their copy. test/copies.py compares each copy with the full report, on random shows and the musical.
- It's only tested that the plan is the best one, or says how many more appearances might have been covered. Even a plan that covered nobody would pass the check. Only shows of up to four actors, or six with a crew, are compared with src/model.tests, which tries every plan. The routing of many packs is tested by itself, on random networks. test/musical.py checks the musical's time and coverage with one dresser in each wing, and that it gets the same plan twice.
