# Notes

## Open questions about the spec
- **What is a reading?** The spec doesn't say. Here it's a time and one number, so a cow's yield and
  her temperature are two series.
- **What does "in order" mean for a reading that arrives late?** Here the times in a series have to
  rise, and a batch with a late or repeated reading is refused whole. So a batch that's sent again
  after a crash is never stored twice, but a gap can't be filled in afterward.
- **May a reading be dated in the future?** Here one that's more than a day ahead of the machine's
  clock is refused, since it would shut its series to every true reading until that date.
- **When is a series idle?** Here it's when the series has received nothing while the store's clock
  moved on by `--idle-days`. The store's clock is the time of its newest reading, so replaying old
  data behaves as it did live, and a store that was switched off for a month has no idle series.
  A series that's being filled with readings older than that clock counts as active.

## Rules that must always hold
1. A series reads back complete and in order, whenever a move was killed.
2. A batch is stored whole or not at all, and once it's acknowledged a power cut doesn't lose it.
3. No series occupies more than the allowed number of runs.
4. Room reserved for idle series is taken back before the file is allowed to grow.
5. One series' readings never overwrite another's.
6. Damaged bytes are reported, and never printed as readings.
7. The number of jumps that a read reports is the number that it made.
