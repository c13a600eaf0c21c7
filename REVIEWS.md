# Reviews

## 2027-01-08, at a2322a4

Two small bugs, both in reading the chart. None was found in planning or in `--for`.

**Tried**
- About 130,000 random shows of 3 to 14 actors, with identical rows, swaps that take no time and crews of 0 to 2 in a wing. All passed test/audit.py's checks. For 28,000 of them, with up to 7 actors, a new brute-force search found no better plan by any of the four aims.
- 2,000 dressers' copies, against the full report. The musical with 10 to 27 packs and several crews, choruses that move together, and casts of up to 200.
- Odd names, headings, crew lines and line endings, the largest numbers, a chart twice over or cut short, a plan piped back in, a link, a pipe and a full disk.

Each chart below begins with these lines, unless it says otherwise:

    packs: 1
    change: 1m
    cross: 1m

### Bug 1: a remark on a crew line becomes a dresser, and is given jobs

    left crew: none # Jo is ill
    right crew: Pat
    Scene|Harbor 12m  |
    Ada  |===L        |
    Ben  |       L===L|

- **Right:** refuse the line, as `packs: 1 # two broke` is refused, or plan for an empty wing. Nobody is there to do the swap, and with plain `none` it lists Ada as having no microphone and exits with 1.
- **Seen:** `Every speaking appearance has a microphone.`, and exit 0. The 4:00 swap goes to a dresser called `none # Jo is ill`, so Ben would go on without a pack. `left crew: # Jo, Sam` gives the swap to `# Jo`. The only sign is in the `Who` column.

### Bug 2: a split length with a period after its unit loses most of the scene

    Scene|Inn 8 min. 30s|
    Ada  |===L          |
    Ben  |         L===L|

- **Right:** refuse the heading, as `Inn 8 min 30s` is refused. NOTES.md says so of any name that ends in a larger unit than its length has. With `Inn 8m30s`, both actors are covered.
- **Seen:** the scene lasts 30 seconds, with no warning about the heading. It prints `Ada  0:00 to 0:09  enters in Inn 8 min.` as having no microphone, and exits with 1. `Inn 1 hr. 5m` is read as five minutes.

### For the owner to decide

These follow README.md and NOTES.md, or are refused with a message, but could hurt a user. Each was tried.

1. **Two spellings under the first headings are two actors.** With `Ann |==L         |` and `Anne |   --------L|` in place of Ada in bug 1's scene, Ann's pack comes off from 3:00 to 4:00, while "Anne" is onstage. It exits with 0.
2. **A row that begins with `# ` is dropped.** An actor written as `# 2 Sailor` speaks with no microphone, and the plan says that everyone has one.
3. **Only `none` means nobody.** `left crew: 0`, `-`, `nobody`, `None.` and `(none)` each name a dresser, who is given jobs as in bug 1.
4. **A chart that has lost its last lines, or has a block pasted twice, can still be planned.** The musical's first 100 lines, of 113, give 9 uncovered appearances in place of 12. The missing rows count as offstage.
5. **An impossible crossing passes if it has no swap.** With `cross: 5m`, `Ada |==L R==R    |` in a scene of 12m has a minute to cross. It exits with 0.
6. **A pack can't wait on a table.** `Ada |==L -------L|` and `Ben |---L    ===L|` in a scene of 12m leave one uncovered, though the pack could come off Ada at 3:00 and go onto Ben at 4:00.
7. **When the search is cut short, the order of the rows matters.** A cast of 38, with four choruses of 8 and two dressers in each wing, had 2 to 4 uncovered on 30 packs as its rows were shuffled. Those plans did say that they were cut short. On 31 packs, those that covered everyone had 47 to 49 swaps, and didn't say so. The musical's counts didn't change.
8. **A very large show with a crew takes minutes, and prints nothing meanwhile.** 200 actors in 80 scenes, with 70 packs, `change: 5s`, `cross: 4m` and two dressers in each wing, took 221 s and 440 MB. Without the crew it took 13 s.
9. **Two kinds of name don't match as NOTES.md suggests.** A name with an invisible direction mark (U+200E or U+200F, as in pasted Hebrew) is refused as having a control character. `--for IŞIK` doesn't find the dresser `Işık`.

## 2027-01-08, a second review, at 7a6f4f4

No new bug was found. The code hasn't changed, so the two above are still open. Bug 2 has more forms than the period: `Inn 8m and 30s`, `Inn 8m + 30s`, and `Inn 8m 30s` with a zero-width space after the `m` are each read as 30 seconds.

**Tried**
- 800 shows of 8 to 30 actors, each built from a known plan that covers everyone with a small crew. In 792 the program covered everyone too, with no more swaps. In the other 8 it missed one or two, and said that just that many more might be covered.
- 400 shows in which 4 to 14 packs all change hands in one interval, where the best coverage can be calculated. Every plan reached it.
- 1,000 shows mirrored left to right and run backward in time. No version covered more than another had said was possible.
- The musical with 360 mixes of packs, crew and timing. More packs or dressers never covered fewer.
- 60,000 charts, many with a few marks changed or with scenes as short as a second, against a separate reader of bars. Both refused the same ones, and the program always named a line that had a mistake. The 23,000 plans passed test/audit.py's checks, once those allowed for the blank start time below.
- 600 shows through the debug build, the release build and the version before `--for`, and the 400 without a crew through the version before crews too. The reports were identical.
- Farces with about 70 entrances for each actor, recitals of 200 and shows of 100 scenes. The slowest took ten seconds.
- Odd and repeated options, odd file names, closed streams, UTF-16, and wide characters and emoji in headings and names.

### For the owner to decide

These follow README.md and NOTES.md, but could hurt a user. Each was tried, with the three settings above unless it gives others. The first four say that every speaking appearance has a microphone, and exit with 0, for a plan that can't be carried out.

10. **An act's title with its running time becomes an interval.** Here the pack is swapped from 12:00 to 13:00, in "Act Two", though Ben enters as Ada leaves. Without that line, Ben is listed as having no microphone.

        Scene|Harbor 12m  |
        Ada  |   L=======L|
        Ben  |            |
             |Act Two 12m |
        Scene|Inn 12m     |
        Ben  |L=======L   |

11. **Headings repeated partway down a later block, as at the top of a new page, are played twice.** With `Ada  | L=======L  |` under one `Scene|Inn 12m     |` and the same bar for Ben under its repeat, the two share a pack, though they speak together.
12. **Whatever ends a heading is its length.** `Inn 2m # was 10m` and `Inn 2m to 10m` both last ten minutes, so a one-minute swap was put in a gap that's 22 seconds at `2m`. `The 1920s`, with its length forgotten, is a scene called "The" that lasts 32 minutes. Whoever fixes bug 1 may want to treat a heading's remark alike.
13. **Only a comma divides dressers.** `left crew: Jo & Pat` with `right crew: Pat` is accepted, and Pat is named on a job in each wing at 4:00.
14. **A dresser's copy doesn't say which plan it's from.** Pat's copies of the musical with `--packs 19` and `--packs 20` have the same heading and different jobs. A copy left over from another run looks like the right one.
15. **A row that's commented out with no space still takes a pack.** In a scene of 12m, `#Ada |=======L    |` gets the only one, and `Ben  |  L===L     |` is listed as having none. This is the other side of gap 2.
16. **A wing with no dresser can cost a line even across an interval.** With `right crew: none`, Ada and Ben leave by the left, and Ben speaks from the right 19 minutes later. He gets no pack, though the left's dresser could fit it before he crosses.
17. **With a crew, even a tiny show can be "cut short".** Seven actors hand over to seven in a 20m interval, in one wing, with one dresser and `change: 3m`. Only six swaps fit, but it says that another plan might cover one more. Of the 400 interval shows, 211 had that line, and none had a better plan.

Two harmless things differ from NOTES.md. It has every unusual line break refused, but a form feed or a second CR at the end of a line is accepted. And it doesn't say that the chart by microphone leaves out a start time that's wider than its scene.
