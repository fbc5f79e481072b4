# Three Buses at Once

Watch evenly spaced buses bunch on a loop. Hold them, let them skip pickups or turn them early, while a second copy carries the same people without your changes. Then see who gained and who lost.

    Left alone  150 waiting                                          4 buses at once
              Elm Park      Station     Market       Library    Mill Lane
                ⣿⡆11         ⣿⡆11         ⣿8                       ⡄2
      ╭───────────●────────────●───────────●────────D 40▸─C 41▸─────●────────────╮
      │   Depot                                                         Harbor   │
      ●   ⣿⡆11                                                              ⡆3   ●
      │                                                                          │
      ╰───────────●────────────●───────────●──────────▪B 68─◂E 39─◂F 42─◂A 40────╯
                ⣿⣧14         ⣿⣿⡆19      ⣿⣿⣿⣇29      ⣿⣿⣿⣿⣿⡀41       ⡀1
              Oak Road     Hospital    Town Hall     College    Ropewalk

## Running it
Use a UTF-8 terminal of at least 80 by 24.

    stet build
    tmp/main               # a sample route; edits last until you quit
    tmp/main route.json    # keeps your route in this file, which starts as the sample

For a first try, press `H` to hold at every stop, `r` to start the day again and `+` a few times. Watch on `1` or `5`, and read the result on `2`.

| Key | What it does |
|-|-|
| `1` | The two live loops |
| `2` | Waiting and riding time by stop, with how many are better and worse off, and by how much |
| `3` | Each person from the selected stop who is worse off, and what happened to them |
| `4` | Enter the stops, their demand and the service |
| `5` | A time-distance chart, where bunching is lines that run together |
| `←` `→` | Select a stop |
| `h` | Hold a bus here while its gap ahead is shorter than its gap behind |
| `s` | Let a crowded bus drop off here without picking up |
| `t` | Put everyone off here and cross the street, if another bus is close behind and none is close over there |
| `H` `S` `T` | The same at every stop. Press any of these six again to clear it |
| `w` | Set how long a hold, how crowded and how close behind |
| `r` `n` | Replay the day with the same people, or start the next with new ones |
| Space `+` `-` `?` `q` | Pause, faster, slower, help, quit |

The turning gap is only checked when a bus decides to turn. Other buses keep moving while it puts people off and crosses, and a turn that has begun is always finished, so it can rejoin closer to one of them than the turning gap. On day 3 of the sample route, with a turn at Library and a gap of 1:00, D begins crossing at 1h05 with a bus 45 seconds behind it on the other side.

You can also write a route's file yourself. `draw` is a stop's popularity as a destination, and anything in `service` may be left out.

    {
      "stops": [
        {"name": "Depot", "riders_per_hour": 60, "draw": 1, "seconds_to_next": 240},
        {"name": "Station", "riders_per_hour": 300, "draw": 3, "seconds_to_next": 180},
        {"name": "Harbor", "riders_per_hour": 120, "draw": 2, "seconds_to_next": 300}
      ],
      "service": {"buses": 3, "capacity": 70, "hours": 3,
                  "seconds_to_board": 3, "seconds_to_alight": 1, "seconds_to_turn": 45}
    }

## What's proved
- Both copies always show the same time, and have had the same passengers at the same times.
- A person's waiting and riding add up to every second since they turned up. Getting off stops their clock only at their own stop, and anywhere else they're waiting again.
- A bus that's ready to leave is held exactly when it's at a holding point, the nearest bus ahead is closer than the nearest behind, and its hold is under the limit. Working out where the buses are, and when a hold began, is only tested.
- A bus starts a turn only at a turning point, with another bus within the turning gap behind it and none within that gap across the street. Any bus that's putting people off counts as if it began crossing at that moment. Working out where the buses and stops really are, and which stop faces which, is only tested.
- Two buses are never putting people off to turn at the same stop at once.
- No bus has more people on it than its capacity.
- The comparison counts everyone once, and each stop's total times are those of the people who began there. The overall count of those worse off, and each stop's list of them, have exactly the people whose trips are longer.

## What's only tested
- Everyone gets to their stop under any policy, with the waiting and riding times that a second-by-second count gives.
- With no changes the copies stay identical, and a policy never affects the second copy.
- A bus does turn when the rule allows it, and finishes a turn that it has begun.
- When buses skip, how many people turn up, the averages, the screens, and editing and saving a route.

Numbers that are typed or read from a file are checked against their ranges as they come in. Indexes and sums are checked at run time.
