# Notes

## Open questions
- **How is the team's own controller driven?** The spec gives no protocol and no log format. So the
  runner defines both, and has a controller and vehicles of its own that stand in until others are
  named. A real controller will need an adapter.
- **Whose word ends a hold?** Only that of the vehicle process that got the grant. A controller that
  frees a killed vehicle's zone early is the bug to be caught, so it isn't believed, and nor is the
  vehicle's next process.
- **Is a killed vehicle still inside its zone?** It holds the zone until its grant expires, and is
  then taken to have been cleared away. So it isn't reported for never logging an exit.

## Rules that must always hold
1. A conflict is reported exactly when two vehicles held zones that intersect at the same time.
2. A killed vehicle holds its zones until its grants expire.
3. A vehicle that was inside a zone without a grant for it is reported.
4. Every violation comes with the log lines around it, and the seed.
5. The same seed always gives the same kill schedule.
6. When a run ends, however it ends, no child is left running and all that each one logged is kept.
7. A run whose logs are damaged, cut short or empty is never called safe.
