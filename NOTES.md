# Notes

## Rules that must always hold
1. Both copies get exactly the same passengers at the same times.
2. If I change nothing, the copies never differ, and nothing that I set touches the second copy.
3. Every second from turning up to reaching their own stop counts as waiting or riding, even for someone left behind or put off.
4. Nobody vanishes or is stranded for good, whatever policy I set.
5. No bus carries more people than it has room for.
6. A bus is held by its actual gaps to the buses ahead and behind, only at my holding points, and never past my limit. A change in the gaps never ends a step early, and with steps of 0:01 they're looked at in every second that a bus is ready.
7. A bus starts a turn only if another could reach its stop within the turning gap, counting crossing and driving, and none is within that gap across the street, counting every bus that has begun a turn as over there. Two buses are never putting people off to turn at the same stop at once.
8. The comparison counts everyone once, and never hides someone whom I made worse off. Each "left behind" figure is the number of people left behind in that copy.
9. A study's figures are exactly what I'd get by playing each counted day from its start, on the route and policy as they now stand, counting everyone once.
10. Studying, keeping and dropping never change the live day, my current policy or my route.
11. A kept policy changes only when the stops do, and its points never move to another stop.
12. Until I answer `y`, asking to clear changes nothing in my route, its file, my policy or the day.
13. Once I've edited a route that has a file, quitting leaves it in that file or prints it.
14. Every number drawn at a stop is the number of people waiting there in that copy.
15. A list that I haven't moved in opens at its worst case.

## Other rules
### The day
- People turn up at random at a steady rate, and a given day on a given route always brings the same ones. Driving times never vary.
- A day starts with empty stops and empty, evenly spaced buses. After its last hour nobody else turns up, and it ends when both copies have delivered everyone.
- People get off first, and then board one at a time in the order that they joined the queue. Someone who is put off joins the back.
- Buses may overtake, and several may load at one stop together. Of two at one stop, the first to arrive is ahead. One that pulls away is ahead from that very second.
- The speed that's shown is the one asked for. A day with millions of trips runs slower.

### Policies
- A change of policy takes effect at once, and the screen says when the results mix two policies. Buses only see it while the clock moves, so a change that I take back while it stands still does nothing to them.
- A gap is the seconds of driving between two buses. Time that they'll spend at stops isn't guessed at. For holding, the drawings and the check across the street, a bus that's crossing is short of the stop where it rejoins, by the seconds that it has left.
- Turning and skipping are decided once, after the drop-offs, and crowding is judged then. Turning comes before skipping, and a bus that does either isn't held there. The next bus at that stop does neither.

### Holding
- A bus is ready when it's full or nobody is waiting, and its hold is timed from when it first was. If it's ready with a shorter gap ahead than behind, it waits for one step, even if another catches up or passes. People may board meanwhile, which counts toward the step. Then it finishes boarding, and its gaps are looked at again.
- Steps are 0:01 at first, or 0:10 to 5:00 by tens, at every holding point. A step ends once it has lasted the length that's now set, or the hold reaches its limit, or I clear the point. It then stays over, whatever I change while the bus is still boarding.
- So the limit, which is 1:30 at first, cuts the last step short, and the bus finishes boarding and leaves. When a policy's step is longer than its limit, its line in `w` and in Policies reads "Hold in steps of 5:00, cut to 1:30 by the limit", with its own two values.

### Turning
- The first stop is at one end of the street, and a bus turns by crossing to the stop that faces it: the second faces the last, and so on. Everyone is put off, even those whose stop it will still reach. A turn that has begun is finished, whatever I change, and the bus picks up where it rejoins.
- In deciding a turn, another bus is behind by the time that it needs to reach this stop, and exactly the turning gap is within it. For one that's crossing, that's the seconds that it has left plus the drive from where it rejoins, and may be more than a lap. In this decision alone, a bus that's putting people off counts as if it began crossing at that moment, on both sides of the street.

### The comparison
- Time aboard counts as riding, even at a stop or in a hold. A trip that isn't over counts with its time so far.
- Anyone whose whole trip is longer with the policy than without is worse off, even by a second. People count under the stop where they first waited.
- Someone is "left behind" if a full, skipping or turning bus pulls away while they wait, and no other is at the stop, apart from one that's putting people off to turn. One that arrives in that second is at the stop. Once anyone's trip has changed, the last line says how many have been left behind so far in each copy, counting each person once.
- In the table by stop, counts are in thousands from 100,000 (`764k`), and in millions from 10,000,000 (`12M`).

### The study
- It plays one day at a time, for whichever policy has finished the fewest, whatever the speed or pause. Only finished days count.
- Figures are discarded only by changing the current policy, which loses its own, and by editing the route, which loses all. A copy of a policy starts with the original's figures.
- Averages are over people, not days, and each change is between two rounded averages. Days are listed by the trip change that's shown, and ties go to the earlier day.
- A kept policy's name has 1 to 12 characters, and isn't in the list already, where "Current" is too. Spaces around it are dropped, capitals make it a different name, and a letter with its accents is one character. With eight kept, `k` still opens its box, which says why it takes no name.
- An empty answer to `d` keeps the number.
- Enter asks first if it would lose a current policy that has points, and whose points and four thresholds match no kept one's. Only `y` says yes, and Esc, Enter, `n` and `q` say no.
- `h`, `s`, `t`, their capitals and `w` change and select Current, on whichever screen they're pressed. `x` drops a policy only in Policies. The row that's selected in Stops is the selected stop.

### Editing and undoing
- A route has two stops or more, up to 3,600 people an hour at each, draws of 1 to 999, up to 99 buses for up to 999 people each, times of 1 to 3,600 seconds and a day of up to 24 hours.
- An edit restarts the day, and the clock stands still on the route's screen. Typing a field's own value isn't an edit.
- `x` removes the highlighted stop. Anywhere in Service it changes nothing, and says "Move to a stop to remove it."
- `c` asks before it clears, and only `y` clears. Esc, Enter, `n`, `c` and `q` just close the question. Other keys are ignored while it's open, except that Ctrl-C ends the program. A clear takes away every policy's points, even if the stops are just the two blank ones.
- Undoing a clear, or the adding or removing of a stop, puts every policy's points back as they were before it, and no other undo touches them. A policy that was kept after that edit keeps its points at the stops that remain, which is none for a clear.
- A turning point that an edit or an undo leaves at an end of the line is dropped, and the screen names the stop and any kept policies that lost it.

### The route's file
- Only the route is saved, and not a policy. The file is only loaded at the start, and an edit is saved within half a second.
- The file is checked when an edit is saved, and on quitting, by Ctrl-C too, if I've made any edit. One that I've undone counts, and so does a clear that only took points away. A missing file is then written again, and one that has my route, however it's spaced, isn't rewritten. If an editor or another window has put anything else in it, it's left alone: after an edit the screen says that it isn't saved, and quitting prints the route and exits with 1.

### Loops and lists
- Every count on a loop is whole, with a blank between it and any other. A crowded loop leaves out dots, and then counts, so a stop with no number may have a queue. Of two that don't both fit, the selected stop's is drawn, or else the longer queue's. While the copies are identical, both loops show the same counts.
- A bus that's crossing the street is drawn a row lower if it would touch the queue at an end of the line. On a full road, buses are drawn over each other, and one that's partly covered shows no load.
- A stop's list opens with its top row selected and showing, once another stop has been selected or a day has been started or replayed, on whichever screen. So does Days, once another policy has become the selected one, even by a drop, or its figures have started again. Otherwise both keep my place. In Days, the top row is selected until I move, and then the selection stays with its day as others finish.
