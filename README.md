# Three Buses at Once

This program shows a transit planner how evenly spaced buses bunch on a loop, and who gains and loses when she steps in. You can hold buses, let them skip pickups or turn them early. Those choices are your *policy*. A second copy of the route carries the same people without it, so each trip can be compared.

    Left alone  150 waiting                                          4 buses at once
              Elm Park      Station     Market       Library    Mill Lane
                ⣿⡆11         ⣿⡆11         ⣿8                       ⡄2
      ╭───────────●────────────●───────────●────────D 40▸─C 41▸─────●────────────╮
      │   Depot                                                         Harbor   │
      ●   ⣿⡆11                                                              ⡆3   ●
      │                                                                          │
      ╰───────────●────────────●───────────●──────────▪B 68─◂E 39─◂F 42─◂A 40────╯
                ⣿⣧14         ⣿⣿⡆19      ⣿⣿⣿⣇29      ⣿⣿⣿⣿⣿⡀41       ⡀1
              Oak Road     Hospital    Town Hall     College    Ropewalk

Each dot is a person waiting, and `D 40▸` is bus D with 40 aboard.

## A first try
In a UTF-8 terminal of at least 80 by 24, build the program and run it on its sample route:

    stet build
    tmp/main

Press `H` to hold buses at every stop, `r` to start the day again, and `+` three times to speed it up. After a few seconds the top line says "all arrived". Press `2`, and the table ends with this row:

                         ── average wait ──  ── average ride ──  ── whole trip ───
    From         riders  alone yours change  alone yours change better worse    by
    Everyone       3906   7:25  1:50  -5:35  11:19 12:28  +1:09   2592  1283  2:13

Holding cut the average wait by 5 minutes 35 seconds, and added 1:09 to the average ride. Of the 3,906 riders, 2,592 arrived sooner, but 1,283 arrived later, by 2:13 on average. Press `3` to see who lost time at the selected stop, and `q` to quit.

## Entering your own route
Run `tmp/main route.json` to keep your route in that file, which starts as the sample. If you name no file, your edits last until you quit.

Press `4`, move with the arrows, and press Enter to change a value. There, `a` adds a stop, `x` removes one, `c` clears them all and `u` undoes an edit. List the stops out along the street and then back.

You can also write the file yourself, before you start the program. `draw` is a stop's popularity as a destination, and any or all of `service` may be left out.

    {
      "stops": [
        {"name": "Depot", "riders_per_hour": 60, "draw": 1, "seconds_to_next": 240},
        {"name": "Station", "riders_per_hour": 300, "draw": 3, "seconds_to_next": 180},
        {"name": "Harbor", "riders_per_hour": 120, "draw": 2, "seconds_to_next": 300}
      ],
      "service": {"buses": 3, "capacity": 70, "hours": 3,
                  "seconds_to_board": 3, "seconds_to_alight": 1, "seconds_to_turn": 45}
    }

## Trying a policy
A stop where you hold, skip or turn buses is called a *point*.

| Key | What it does |
|-|-|
| `1` `5` | Watch the two loops, or a time-distance chart in which bunched buses' lines run together |
| `2` `3` | Compare waiting and riding time by stop, or list the people who are worse off |
| `←` `→` | Select a stop |
| `h` | Hold a bus here while its gap ahead is shorter than its gap behind |
| `s` | Let a crowded bus drop off here without picking up |
| `t` | Put everyone off here and cross the street, if another bus is close behind and none is close over there |
| `H` `S` `T` | Do the same at every stop. Press any of these six again to clear it |
| `w` | Set the longest hold, how full is crowded, how near is close (the *turning gap*), and how long a held bus waits before its gaps are looked at again (a *step*) |
| `r` `n` | Replay the day with the same people, or start the next with new ones |
| Space `+` `-` `?` `q` | Pause, go faster, go slower, get help or quit |

## Studying policies
One day can mislead. On the sample route, holding at Depot adds 3:09 to the average trip on day 4, and saves 3:05 on day 10. So screen `6` plays days 1 to 20 under the current policy and each one that you keep. It works only while it's showing, and the live day stands still meanwhile.

    Policy        days   wait   ride   trip  worse by 5 min helped hurt
    Current   20 of 20      ·      ·      ·      0        0      0    0
    depot     20 of 20  -1:04  +0:18  -0:47  38002    10641     16    4
    all       20 of 20  -5:39  +1:01  -4:40  21728     1109     20    0

Each row gives the changes in the average wait, ride and whole trip, how many people are worse off, how many by 5 minutes or more, and the number of days on which the total trip time fell and rose.

| Key | What it does there |
|-|-|
| `v` | Cycle through Policies, the selected policy's Stops, and its Days with the worst first |
| `↑` `↓` PgUp PgDn | Select a row, or scroll a policy's points |
| `d` | Set the number of days, from 1 to 200 |
| `k` `x` | Keep a copy of the current policy, or drop a kept one for good. You can keep eight, until you quit |
| Enter | Make a copy of the selected policy current, and replay the live day, or in Days the selected one |

## Limits
- The turning gap is only checked when a bus decides to turn. Other buses keep moving while it empties and crosses, so it can rejoin closer to one than that.
- The bus that's close behind a turning one may itself turn first, or arrive full. Neither is predicted, so people who are put off can still have a long wait.
- The chart keeps only the last four hours.
- "Not saved" replaces any other warning.
- Ctrl-Z puts off a save until the program resumes.
- Undoing a clear, or the adding or removing of a stop, drops the points that you've set since, without asking.

## What's proved
The compiler proves these for every route and policy. NOTES.md has the finer rules.
- Both copies get the same passengers at the same times, and no policy touches the second. If you leave the policy untouched from the start of the day, they're identical.
- Everyone is in one queue, on one bus or at their own stop, and each second until they get there counts as waiting or riding. No bus carries more than it has room for.
- A bus begins a step of a hold, skips or turns exactly when the policy's rule says so, going by where the buses are. A change in the gaps never ends a step early or calls off a turn. Past the hold's limit, a bus stays only while people are boarding.
- The comparison counts everyone once. Each stop's total times are right, and so are the numbers who are better and worse off, and each copy's total of those left behind. A stop's list has everyone from there who is worse off, with the worst first.
- A finished day in the study has the figures that you'd get by playing it on the present route under that policy, and the days add up exactly. The study's work, keeping and dropping never change the live day, the current policy or the route.
- When the study is told of an added or removed stop, no policy's point moves to another stop.

## What's only tested
- The proofs don't show that a day ends with everyone delivered, or that the program can't crash.
- They stop at the totals and the lists. Handing the comparison the two copies the right way round, the averages, the overall times, the order of the days, how many days were helped and hurt, and all that's drawn on the screens are only tested.
- So is what the keys do, including that your copy runs the policy that you set, and that an edit or an undo tells the study what it changed.
- So are how many people turn up, that they join the back of the right queue, who counts as put off, how long each was held, and which stops count as an end of the line.
- So are editing, loading and saving a route.
