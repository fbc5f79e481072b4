# Reviews

## 2027-01-08, after holding in steps (031d918)
I read the code and its claims, and tried the built program on a terminal:
- The ticket's cases 1, 4 and 7, which give its figures, and steps at and past the hold's limit.
- 120 odd routes with 500 random keys each, and pastes and resizes: 2 to 200 stops, 1 to 99 buses, times of 1 and 3,600 seconds, and wide, long or control characters in names. None crashed, or left a file that wasn't JSON.
- A live day of 100 stops at full demand, and a study of 120 stops over 24 hours. Both answered keys.
- Keeping policies across edits, clears and undos.
- Route files that were cut short, empty, out of range, linked, replaced, removed or open in two windows, and closing the terminal just after an edit.

I found no wrong figure and no panic, and one small bug.

### Bug: a saved route is lost without a word if its file is then removed or replaced
Run `tmp/main route.json` on the sample. Press `4`, `→`, Enter, `77` and Enter, and wait a second: the file has the 77. Then, making no further edit in the program:

| Outside the program | The right answer, by NOTES.md | What it did |
|-|-|-|
| Remove the file | "A file that has been removed is written again." | It wrote nothing, in two seconds or on `q`. |
| Save an older copy over it, as an editor that had it open would | "The screen says that edits here aren't saved, and the route is printed on quitting." | It showed no warning, and printed nothing on `q`. |

Both times it exited with 0, and the edited route was left nowhere. It does as NOTES.md says only if another edit follows the change to the file. If that's all that the owner meant, the rule should say so.

### For the owner to decide
README.md or NOTES.md names each of these, so they aren't bugs, but each could hurt a planner.
1. **The limit silently shortens a step** (the open question in NOTES.md). With `H` and the usual limit of 1:30, steps of 1:30, 2:00 and 5:00 all give a trip change of +0:01 over 20 days, while Policies says "Hold in steps of 5:00". With a limit of 7:00, steps of 5:00 give +75:46. She could conclude that five-minute steps do no harm, and nothing on the screen says that they were cut short.
2. **Undo drops points without asking, and there's no redo.** Clear the route, press `6` and `H`, keep that policy, and press `4` and `u`: the kept policy holds nowhere, and no message says so. Likewise, remove a stop, press `H` on another screen and undo: the current policy's new holds are gone. Enter in the study asks before a loss of that kind.
3. **People who are put off can still wait a long time,** since the bus that's close behind may be full or turn. With `T` on day 1 of the sample, someone who came to Ropewalk at 0h46 is put off and left behind, and waits 17:40 longer than if left alone. The comparison does show it.
4. **A turned bus can rejoin inside the turning gap.** README.md's case still holds, by its test: on day 3, with a turn at Library and a gap of 1:00, D begins crossing with a bus 45 seconds behind it. The figures count what follows, so this is the least of the four.
