# Notes

## Open questions
- **What are "different directions"?** Each station is given one of eight compass points, as seen from the summit, and any two points are different, even neighbors such as N and NE.
- **Must the stations overlap with each other?** No. Each is paired with the summit alone, and its minutes needn't be in one piece.
- **What is "safely recorded"?** Saved on the receiver's card, and described in a summary that has reached the coordinator.

## Rules that must always hold
1. A second counts only if the summit and the station both recorded enough of the same satellites in it.
2. No second counts twice, and none is lost, however reports overlap, repeat or overtake each other.
3. We're told that there's enough only when the stated number of stations, in different directions, each have their minutes, and then we're told at once.
4. Unless we've confirmed that we're leaving, the turnaround message is sent at the turnaround time, however little has been collected.
5. When a station fails and too few directions are left, a reserve that can help is woken.
6. No battery is spent on a direction that already has its minutes, or on a reserve that isn't needed.
7. Every span that we're told to process really is on both receivers' cards.
