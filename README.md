# Three Buses at Once

Watch evenly spaced buses bunch on a loop. Hold them, let them skip pickups or turn them early, while a second copy carries the same people without your changes. Then see who gained and who lost.

    Left alone  150 waiting                                          4 buses at once
              Elm Park      Station     Market       Library    Mill Lane
                ⣿⡆11         ⣿⡆11         ⣿8                       ⡄2
      ╭───────────●────────────●───────────●────────D 40▸─C 41▸─────●────────────╮
      │   Depot                                                         Harbor   │
      ●   ⣿⡆11                                                              ⡆3   ●
      │                                                                          │
      ╰───────────●────────────●───────────●──────────▪B 68─◂E 39─◂F 42─◂A 40────╯
                ⣿⣧14         ⣿⣿⡆19      ⣿⣿⣿⣇29      ⣿⣿⣿⣿⣿⡀41       ⡀1
              Oak Road     Hospital    Town Hall     College    Ropewalk

## Running it
Use a UTF-8 terminal of at least 80 by 24.

    stet build
    tmp/main               # a sample route; edits last until you quit
    tmp/main route.json    # keeps your route in this file, which starts as the sample

For a first try, press `H` to hold at every stop, `r` to start the day again and `+` a few times. Watch on `1` or `5`, and read the result on `2`.

| Key | What it does |
|-|-|
| `1` | The two live loops |
| `2` | Waiting and riding time by stop, with how many are better and worse off, and by how much, and how many were left behind in each copy |
| `3` | Each person from the selected stop who is worse off, and what happened to them |
| `4` | Enter the stops, their demand and the service. There, `x` removes the highlighted stop, `c` asks whether to clear every stop, and only `y` does it |
| `5` | A time-distance chart, where bunching is lines that run together |
| `6` | Study policies over many days, side by side |
| `←` `→` | Select a stop |
| `h` | Hold a bus here while its gap ahead is shorter than its gap behind |
| `s` | Let a crowded bus drop off here without picking up |
| `t` | Put everyone off here and cross the street, if another bus is close behind and none is close over there |
| `H` `S` `T` | The same at every stop. Press any of these six again to clear it |
| `w` | Set how long a hold, how crowded and how close behind, and the length of a hold's steps |
| `r` `n` | Replay the day with the same people, or start the next with new ones |
| Space `+` `-` `?` `q` | Pause, faster, slower, help, quit |

Each dot is a person waiting. A crowded loop leaves out dots, and then some stops' counts, so a stop with no number may still have a queue. Select it to see: the selected stop's count is never left out, in either loop.

A bus is held in steps, of 0:01 at first. On the last line of `w` you can make them 0:10 to 5:00, to see how much of your gain survives when drivers can't work to the second. A bus waits out its step whatever happens to the gaps, and people board meanwhile. Then it finishes boarding, its gaps are looked at again, and it leaves or begins another. "Hold for at most" still applies, and cuts the last step short, so raise it from 1:30 to try long steps. If even the first step is cut, `w` and the study's Policies say so: "Hold in steps of 5:00, cut to 1:30 by the limit". Clearing the holding point ends a step at once, and a new length applies to a step that's under way.

The turning gap is only checked when a bus decides to turn. Other buses keep moving while it puts people off and crosses, and a turn that has begun is always finished, so it can rejoin closer to one of them than the turning gap. On day 3 of the sample route, with a turn at Library and a gap of 1:00, D begins crossing at 1h05 with a bus 45 seconds behind it on the other side.

A bus is close behind if it could reach the stop within the turning gap, counting what it has left to cross and the drive from where it rejoins. It may yet turn before it gets there, or arrive full. Neither is predicted, so people who are put off can still have a long wait.

You can also write a route's file yourself. `draw` is a stop's popularity as a destination, and anything in `service` may be left out. If you change the file while the program is running, quit and start again: it won't read your changes, or save over them. Once you've made an edit in the program, quitting checks the file. If it's missing, it's written again. If it holds anything but your route, it's left alone, your route is printed, and the exit code is 1.

    {
      "stops": [
        {"name": "Depot", "riders_per_hour": 60, "draw": 1, "seconds_to_next": 240},
        {"name": "Station", "riders_per_hour": 300, "draw": 3, "seconds_to_next": 180},
        {"name": "Harbor", "riders_per_hour": 120, "draw": 2, "seconds_to_next": 300}
      ],
      "service": {"buses": 3, "capacity": 70, "hours": 3,
                  "seconds_to_board": 3, "seconds_to_alight": 1, "seconds_to_turn": 45}
    }

## Studying policies
One day misleads: on the sample route, holding at Depot adds 3:09 to the average trip on day 4, and saves 3:05 on day 10. Screen `6` plays days 1 to 20 under the current policy and each one that you keep.

    Policy        days   wait   ride   trip  worse by 5 min helped hurt
    Current   20 of 20      ·      ·      ·      0        0      0    0
    depot     20 of 20  -1:04  +0:18  -0:47  38002    10641     16    4
    all       20 of 20  -5:39  +1:01  -4:40  21728     1109     20    0

Those are the changes in the average wait, ride and whole trip, how many people are worse off, how many by 5 minutes or more, and the days on which the total trip time fell and rose. The study works only while its screen is showing, and the live day stands still meanwhile.

| Key | What it does there |
|-|-|
| `v` | Cycle through Policies, Stops (screen `2` for the selected policy, over all its days) and Days (its worst day first) |
| `↑` `↓` | Select a row |
| `d` | Set the number of days, from 1 to 200 |
| `k` | Keep a copy of the current policy, under a name of 1 to 12 characters. You can keep eight, until you quit |
| `x` | In Policies, drop the selected kept policy, for good |
| Enter | Make a copy of the selected policy current, and replay the live day, or in Days the selected one. It asks first if that would lose points that you haven't kept |
| PgUp PgDn | In Policies, scroll a long list of points |

The policy keys still change the current policy, which starts its figures again. An edit to the route starts them all again, and kept points stay with their stops.

## What's proved
**The two copies**
- They always show the same time, and have had the same passengers at the same times.
- No policy touches the second copy, or who turns up. Both follow from the route, the day's number and the time. A policy can only make the day end later.
- If you leave the policy untouched from the start of the day, the copies are identical.

**People**
- Everyone who has turned up is in exactly one queue, on exactly one bus, or has arrived. They only move between a bus and the stop where it stands, and only arrive at their own stop. The day isn't over until all have.
- Each second in a queue counts as waiting and each second on a bus as riding, even for someone left behind or put off.
- Someone is marked as left behind exactly when a bus pulls away from where they wait, and no other bus is there, apart from one that's putting people off to turn. No later bus takes the mark away.
- A bus takes people from the front of the queue, and each takes the route's time to get on or off. No bus has more people on it than the route's capacity.

**Buses**
- They start evenly spaced, and go from stop to stop in the route's driving times. None jumps, except that one which begins crossing the street then counts as the turning time short of the facing stop.
- A bus is ready to leave when it's full or nobody is waiting. If it isn't in a step of a hold, it then begins one exactly when it's at a holding point, the nearest bus ahead is closer than the nearest behind, and its hold is under the limit. A hold is timed from when the bus was first ready. Past the limit, it stays only while people are boarding.
- Only three things end a step: it has lasted the length that's now set, counting boarding, or the hold reaches its limit, or you clear the holding point. Until then the bus stays, whatever the other buses do. A step that's over never resumes.
- With steps of 0:01, a bus is held or let go by its gaps and the limit in every second that it's ready.
- A holding point splits a bunch: a bus that's ready in the second that the others there have pulled away is held, unless it has reached the limit.
- After its drop-offs, a bus starts a turn exactly when it's at a turning point, the last bus there didn't skip or turn, another could reach its stop within the turning gap, counting crossing and driving, and none is within that gap across the street. One that's ahead of it at the same stop doesn't count as reaching it. Any bus that's putting people off counts as if it began crossing at that moment.
- No change of policy or of the gaps calls off a turn that has begun. A bus picks up where it rejoins, and doesn't decide again there.
- Two buses are never putting people off to turn at the same stop at once.
- A bus that doesn't turn skips exactly when it's at a skipping point, it's crowded after its drop-offs, and the last bus there didn't skip or turn.

**The comparison**
- It counts everyone once, and each stop's total times are those of the people who began there.
- Overall and at each stop, those worse off are exactly the people whose trips are longer, and those better off the ones whose trips are shorter. Their total seconds are right too, and so is how many changed by 5 minutes or more.
- Each copy's total of those left behind is the number of people marked as left behind in that copy, once each.
- Each stop's list has everyone who is worse off, once, with the worst first, and nobody else.

**The study**
- Each finished day's figures are the comparison that you'd get by playing that day from its start until everyone has arrived, under that row's policy and on the live day's route, as they now stand.
- Adding days up, overall or at a stop, gives their exact sums. Sorting them loses or repeats none.
- The study's work, setting its days, keeping and dropping never change the live day, the current policy or the route.
- Keeping adds a copy of the current policy, and dropping removes just its row. Those, the study's work and changing the current policy leave every other kept policy as it was.
- Editing a field changes no policy, and no edit to the route changes a policy's thresholds.
- When you add or remove a stop, the others keep their points, except for a turn that's left at an end of the line. Clearing the route clears every policy's points.
- Undoing one of those three edits replaces a policy's points with the ones that it last set aside, so any that you've set since are lost. A policy that was kept after the edit keeps its points at the stops that remain, again except for a turn at an end.

The proofs don't show that a day ends, or that the program can't crash.

## What's only tested
- Everyone does get to their stop in the end, under any policy.
- The policy that you set with the keys is the one that your copy runs, and changing only its thresholds leaves the copies identical.
- The values that `w` offers, and that steps of 0:01 give the same figures for whole days as before there were steps.
- The screens. The proofs stop at the totals and the lists, so handing the comparison the two copies the right way round, the averages, and every row, sentence and drawing are only tested. So are the overall waiting and riding times.
- That every number drawn at a stop is its queue, which counts a crowded loop leaves out, and where a stop's list and Days open.
- The study's screen and keys: which days and which policy each view adds up, which row `x` and Enter act on, the order of the days, how many were helped and hurt, which names are refused, and when Enter asks.
- That an edit tells the study what it changed, which stops count as an end of the line, and that a run of undos brings back the right points each time.
- That the live day's clock stands still on the study's screen, and that the study answers keys as it works and holds only one day's people at a time.
- Who counts as put off, how long each person was held, and that people join the back of the right queue.
- How many people turn up, and editing and saving a route. That includes that asking to clear it changes nothing until you answer `y`, and that quitting leaves an edited route in its file or prints it.

Numbers that are typed or read from a file are checked against their ranges as they come in. Indexes and sums are checked at run time.
