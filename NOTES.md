# Notes

## Rules that must always hold
1. Both copies get exactly the same passengers at the same times.
2. If I change nothing, the copies never differ, and nothing that I set touches the second copy.
3. A bus is held by its actual gaps to the buses ahead and behind, only at my holding points, and never past my limit.
4. Every second from turning up to reaching their own stop counts as waiting or riding, even for someone left behind or put off.
5. Nobody vanishes or is stranded for good, whatever policy I set.
6. No bus carries more people than it has room for.
7. The comparison counts everyone once, and never hides someone whom I made worse off.
8. A bus starts a turn only if another could reach its stop within the turning gap, counting crossing and driving, and none is within that gap across the street, counting every bus that has begun a turn as over there.
9. Two buses are never putting people off to turn at the same stop at once.
10. Each "left behind" figure is the number of people left behind in that copy.
11. Until I answer `y`, asking to clear changes nothing in my route, its file, my policy or the day.
12. A study's figures are exactly what I'd get by playing each counted day from its start, on the route and policy as they now stand, counting everyone once.
13. Studying, keeping and dropping never change the live day, my current policy or my route.
14. A kept policy changes only when the stops do, and its points never move to another stop.
15. With steps of 0:01, every trip is exactly as it is when the gaps are looked at in every second that a bus is ready.
16. A change in the gaps never ends a step early.
17. Every number drawn at a stop is the number of people waiting there in that copy.
18. Once I've edited a route that has a file, quitting leaves it in that file or prints it.
19. A list that I haven't moved in opens at its worst case.

## Other rules
The owner has settled these:
- The loop runs out along a street and back, with its first stop at one end. A bus turns by crossing to the stop that faces it: the second faces the last, and so on. Everyone is put off, even those whose stop it will still reach.
- Only the route is saved, and only if a file is named. The policy isn't, and kept policies last until I quit.
- A gap is the seconds of driving between two buses. Time that they'll spend at stops isn't guessed at.
- Holds go in steps of 0:01, or of 0:10 to 5:00 by tens, at every holding point. The step is a threshold, and starts at 0:01. A bus that's ready, with a shorter gap ahead than behind, waits for one step, even if another catches up or passes. Boarding counts toward the step. After it, the bus finishes boarding, and its gaps are looked at again as soon as it's ready.
- Clearing a holding point ends a step there at once. If I change the length during a step, it's over once it has lasted the new length.
- The limit cuts the last step short: with steps of 1:00 and a limit of 1:30, the second lasts 0:30. When a policy's step is longer than its limit, its line in `w` and in Policies reads "Hold in steps of 5:00, cut to 1:30 by the limit", with its own two values.
- A step that's over stays over, even if I lengthen the step, raise the limit or set the point again while the bus is still boarding. One that has lasted exactly its length is over.
- Buses only see my policy while the clock moves, so a change that I take back while it stands still ends no step.
- Anyone whose whole trip is longer with the policy than without is worse off, even by a second. People count under the stop where they first waited.
- In deciding a turn, another bus is behind by the time that it needs to reach this stop. For one that's crossing, that's the seconds that it has left, plus the drive onward from where it rejoins, and may be more than a lap. Exactly the turning gap is within it.
- For the check across the street, holding and the drawings, a bus that's crossing counts as being short of the stop where it rejoins, by the seconds that it has left to cross.
- Someone is "left behind" if a full, skipping or turning bus pulls away while they wait, and no other is at the stop, apart from one that's putting people off to turn. One that arrives in that second is at the stop.
- Once anyone's trip has changed, the comparison's last line says how many have been left behind so far in each copy. A person counts once, however many buses leave them.
- The route is only loaded from the file at the start. The file is checked when an edit is saved, and on quitting, by Ctrl-C too, if I've made any edit since starting. A missing file is then written again. If an editor or another window has put anything but my route in it, it's left alone: the screen says that edits here aren't saved, and quitting prints the route and exits with 1. The screen needn't warn before my next edit, and doesn't. If I've made no edit, quitting writes and prints nothing.
- `x` on the route's screen removes the highlighted stop. Anywhere in Service it changes nothing, and says "Move to a stop to remove it."
- `c` on the route's screen asks before it clears, and only `y` clears. Esc, Enter, `n`, `c` and `q` just close the question. Other keys are ignored while it's open, except that Ctrl-C ends the program.
- Clearing the route clears its holding, skipping and turning points too. Undoing that, or the adding or removing of a stop, puts those points back as they were. Undoing an edit to a field leaves them alone.
- A clear always counts as replacing the stops, even if they're just the two blank ones, so it clears every policy's points.
- Through those edits and their undoing, a kept policy's points behave as the current one's do. One that was kept after the edit being undone keeps its points at the stops that remain, which is none for a clear.
- A study runs days 1 to 20, or to any number from 1 to 200, under the current policy and up to eight kept ones. It works only while its screen is showing, whatever the speed or pause, and the live day stands still meanwhile. Only finished days count.
- Changing the current policy discards its figures alone. Editing the route discards all figures. Changing screens discards none.
- A study's averages are over people, not days, and each change is between two rounded averages. A day is helped if its people's total trip time is less than when left alone, and hurt if it's more. Days are listed by the trip change that's shown, worst first, and ties go to the earlier day.
- A kept policy's name has 1 to 12 characters, and isn't in the list already, where "Current" is too.
- Enter in the study asks first, as clearing does, if it would lose a current policy that has points and matches no kept one.
- Every count on a loop is whole, with a blank between it and any other. While the copies are identical, both loops show the same counts.
- A stop's list opens with its top row selected and showing, once another stop has been selected or a day has been started or replayed, on whichever screen. So does Days, once another policy has become the selected one, even by a drop, or its figures have started again. Otherwise both keep my place.

And the rest:
- People turn up at random at a steady rate, and a given day on a given route always brings the same ones. Driving times never vary.
- A day starts with empty stops and empty, evenly spaced buses. After its last hour nobody else turns up, and it ends when both copies have delivered everyone.
- People get off first, and then board one at a time in the order that they joined the queue. Someone who is put off joins the back.
- Buses may overtake, and several may load at one stop together. Of two at one stop, the first to arrive is ahead. One that pulls away is ahead from that very second.
- Time aboard counts as riding, even at a stop or in a hold. A trip that isn't over counts with its time so far.
- People may board a held bus. At the hold's limit, it finishes boarding before it leaves.
- Crowding is judged after the drop-offs.
- A turn is decided once, after the drop-offs. In that decision, any other bus that's putting people off counts as if it began crossing at that moment, in the gaps on both sides of the street. So one that's about to cross to this side can be the bus that's close behind. Holding goes by where the buses really are.
- A turn that has begun is finished, however close other buses have come since.
- At a stop with several measures, turning comes before skipping, and a bus that does either isn't held there.
- After a bus skips or turns at a stop, the next one there does neither.
- A change of policy takes effect at once, though a turn that has begun is finished. The screen says when the results mix two policies.
- An edit to the route restarts the day, and is saved within half a second. The clock stands still on the route's screen. A turning point that an edit or an undo leaves at the end of the line is dropped, and the screen names the stop and any kept policies that lost it.
- For the check on quitting, an edit counts even if I've undone it, and so does a clear that only took points away. Typing a field's own value isn't an edit. A file that has my route, however it's spaced, isn't rewritten.
- A route has two stops or more, up to 3,600 people an hour at each, draws of 1 to 999, up to 99 buses for up to 999 people each, times of 1 to 3,600 seconds and a day of up to 24 hours.
- The speed that's shown is the one asked for. A day with millions of trips runs slower.
- A study plays one day at a time, for whichever policy has finished the fewest. Changing the number of days discards no finished day, and a copy of a policy starts with the original's figures.
- Spaces around a name are dropped, capitals make it a different name, and a letter with its accents is one character. With eight kept, `k` still opens its box, which says why it takes no name. An empty answer to `d` keeps the number.
- Two policies match if their points and all four thresholds do.
- `h`, `s`, `t`, their capitals and `w` select Current in the study, on whichever screen they're pressed. Keeping a policy leaves the selection where it is. The row that's selected in Stops is the selected stop.
- In Days, the top row is selected until I move. After that the selection stays with its day as others finish.
- Enter in the study leaves the speed and the pause as they are, as `r` does. At its question, Esc, Enter, `n` and `q` say no.
- Of two stops' counts that don't both fit, the selected stop's is drawn, or else the longer queue's. A bus that's crossing the street is drawn a row lower if it would touch the queue at an end of the line.
- On a full road, buses are drawn over each other, and one that's partly covered shows no load.
- In the table by stop, counts are in thousands from 100,000 (`764k`), and in millions from 10,000,000 (`12M`).
