# Notes

## Open questions
- **May a bus be shifted up or down?** The spec says both "replayed from the height where it now
  stands" and "transfers happen only at matching heights". We take it that a bus is never shifted:
  he can only get on where the old line was at exactly his height.
- **May he get on or off between two numbers?** We say yes, anywhere along the straight line that
  joins them. Savings hardly ever repeat to the cent, so otherwise he would nearly always wait, or
  "matching" would have to mean "roughly matching".
- **Fewer changes than what?** The spec doesn't say which route comes first. Ours has the fewest
  changes that short rides allow, and `fewer` lets the rides grow just enough to save a change.

## Rules that must always hold
1. My numbers are drawn where they really are. No scribble or doodle moves or hides one, and none
   is left out without my being told.
2. Every ride is a real stretch of my own line, running forward.
3. He starts at my last number, changes buses only at exactly matching heights, and ends at the
   house.
4. If there's any way home, he finds one. He only waits, facing me, when there's none.
5. When I ask for fewer changes I get fewer, unless no route has fewer.
