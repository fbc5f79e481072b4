# Reviews

## 2027-01-08, after holding in steps (031d918)
I read the code and its claims, and tried the built program on a terminal:
- The ticket's cases 1, 4 and 7, which give its figures, and steps at and past the hold's limit.
- 120 odd routes with 500 random keys each, and pastes and resizes: 2 to 200 stops, 1 to 99 buses, times of 1 and 3,600 seconds, and wide, long or control characters in names. None crashed, or left a file that wasn't JSON.
- A live day of 100 stops at full demand, and a study of 120 stops over 24 hours. Both answered keys.
- Keeping policies across edits, clears and undos.
- Route files that were cut short, empty, out of range, linked, replaced, removed or open in two windows, and closing the terminal just after an edit.

I found no wrong figure and no panic, and one small bug.

### Bug: a saved route is lost without a word if its file is then removed or replaced
Run `tmp/main route.json` on the sample. Press `4`, `→`, Enter, `77` and Enter, and wait a second: the file has the 77. Then, making no further edit in the program:

| Outside the program | The right answer, by NOTES.md | What it did |
|-|-|-|
| Remove the file | "A file that has been removed is written again." | It wrote nothing, in two seconds or on `q`. |
| Save an older copy over it, as an editor that had it open would | "The screen says that edits here aren't saved, and the route is printed on quitting." | It showed no warning, and printed nothing on `q`. |

Both times it exited with 0, and the edited route was left nowhere. It does as NOTES.md says only if another edit follows the change to the file. If that's all that the owner meant, the rule should say so.

### For the owner to decide
README.md or NOTES.md names each of these, so they aren't bugs, but each could hurt a planner.
1. **The limit silently shortens a step** (the open question in NOTES.md). With `H` and the usual limit of 1:30, steps of 1:30, 2:00 and 5:00 all give a trip change of +0:01 over 20 days, while Policies says "Hold in steps of 5:00". With a limit of 7:00, steps of 5:00 give +75:46. She could conclude that five-minute steps do no harm, and nothing on the screen says that they were cut short.
2. **Undo drops points without asking, and there's no redo.** Clear the route, press `6` and `H`, keep that policy, and press `4` and `u`: the kept policy holds nowhere, and no message says so. Likewise, remove a stop, press `H` on another screen and undo: the current policy's new holds are gone. Enter in the study asks before a loss of that kind.
3. **People who are put off can still wait a long time,** since the bus that's close behind may be full or turn. With `T` on day 1 of the sample, someone who came to Ropewalk at 0h46 is put off and left behind, and waits 17:40 longer than if left alone. The comparison does show it.
4. **A turned bus can rejoin inside the turning gap.** README.md's case still holds, by its test: on day 3, with a turn at Library and a gap of 1:00, D begins crossing with a bus 45 seconds behind it. The figures count what follows, so this is the least of the four.

## 2027-01-08, a second look at the same code (ecb321a)
I tried the built program on a terminal, in places where the first review hadn't looked:
- The ticket's cases 2, 3 and 6, and README.md's study table, which all give their figures.
- The queues that are drawn at each stop, on routes of 14 to 60 stops, and the chart in a wide window.
- Selections and warnings across screens, odd ways to type a number, and Ctrl-Z or SIGTERM with an unsaved edit.
- Route files with a byte-order mark, Latin-1, a repeated key, fractions or the route twice, and pipes, a folder and a dangling link in place of a file. Each was read, or refused with a message. An edit that couldn't be saved was reported and printed.
- 70 stops and 35 buses for 18 hours: the live day kept its top speed, and nine policies took about 50 seconds to study. Also nine policies over 200 days of the sample.

I found no panic, no lost data and no wrong figure in the comparison or the study. I found one bug that shows a wrong number, and three small ones. The first review's bug is still open.

### Bug 1: on a long route, the loop shows a wrong number of people waiting
Use a route of 40 stops, each with 40 riders an hour, a draw of 1 and 90 seconds to the next, and 10 buses, at 80 by 24. Set no policy, pause at 1h00 on day 1, and select the ninth stop on screen `1`:

    With your policy    ⣿9  11  ⣿8  ⣿8 15  11  10 ⣿⣿1616  ⣧6      ⡇4
    Left alone          ⣿9  11  ⣿8  ⣿8 15  11  10  16 16  ⣧6      ⡇4

The copies are identical, so both should show 16 there and 16 at the next stop. The top one reads 1616, with 356 waiting on the whole route. The 23rd stop reads 2115, for 21.

The wrong number can be a believable one. With 60 stops at 120 columns, a queue of 34 read 346. With 30 stops at 80 columns, 52 read 5240, and its neighbor's 77 read 7. It happens at and beside the selected stop, and only in the top copy, so it looks like an effect of her policy. I didn't see it with 24 stops or fewer.

### Bug 2: a stop's list can open with its worst cases out of sight
On the sample, press `h`, `r`, `+++` and `3`, and let the day end. Press End, `2`, `↓`, `↓` and `3`. Station's list should open at its worst case, +19:18, as it does when the stop is changed on screen `3`. It opens part of the way down, with +16:13 in the top row, and only the scroll bar says so.

Days does something like it. Press `6` and `h`, keep that as `a`, press `H`, and keep that as `b`. Select `a`, move down to day 16 in Days, drop `a` in Policies, and go back to Days. `b` has day 16 selected, though she never moved in its list. NOTES.md says "the top row is selected until I move".

### Bug 3: "Not saved" wipes out the news that a turning point was dropped
Run `tmp/main route.json` on the sample, set `t` at Mill Lane, and change the file's hours in an editor. Press `4` and remove Ropewalk. NOTES.md says that the screen names the stop that lost its turn, which it usually does for four seconds. Here that showed for 0.04 seconds, and then "Not saved" replaced it for good.

### Bug 4: in a very wide window, the chart's first part is blank
Run the chart at 320 columns, on a route with an 18-hour day. At 6h06 its heading says "0h58 → 6h07", so it should draw the buses for all of that time. The first 70 minutes or so are empty, as if no bus ran. Only the last four hours are drawn, which no document mentions.

### For the owner to decide
1. **`x` removes a stop while the cursor is on the service.** Press `4`, `→` four times to reach Buses, and `x`. Depot is removed, with no question or message, though no stop is highlighted, and the file is saved without it. `u` brings it back, but only until she quits.
2. **Ctrl-Z just after an edit puts off its save** until the program is resumed, where NOTES.md says half a second. The edit was saved after `fg`, and also when the terminal was closed, so I lost nothing.
