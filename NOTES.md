# Notes

## Open questions
- **What does turning early mean on a loop?** The loop is taken to run out along a street and back, with its first stop at one end. A bus turns by crossing to the stop that faces it.
- **How is a gap measured?** In seconds of driving between where two buses are right now. Time that they'll spend at stops isn't guessed at.
- **Who counts as worse off?** Anyone whose whole trip is longer with the policy than without, even by a second. People count under the stop where they first waited.

## Rules that must always hold
1. Both copies get exactly the same passengers at the same times.
2. If I change nothing, the copies never differ, and nothing that I set touches the second copy.
3. A bus is held by its actual gaps to the buses ahead and behind, only at my holding points, and never past my limit.
4. Every second from turning up to reaching their own stop counts as waiting or riding, even for someone left behind or put off.
5. Nobody vanishes or is stranded for good, whatever policy I set.
6. No bus carries more people than it has room for.
7. The comparison counts everyone once, and never hides someone whom I made worse off.
