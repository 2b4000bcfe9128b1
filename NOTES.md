# Notes

## Open questions
SPEC.md is a brief, so these were decided without the owner.

- **Is a logged flow rate a measurement or a setpoint?** It's taken as a measurement. If a meter shows ore leaving a bin that the log has emptied, that ore is real and of unknown origin, so it dilutes the shares downstream as `unlogged`. A site that logs setpoints has to log 0 when a bin runs dry.
- **What is a source?** A truckload. A leach tank holds hundreds of them, nearly all small, so a station can also ask for the shares by origin, such as a pit or a bench.
- **How small is small?** Under 0.1%, or outside the 16 largest, which is what fits in one datagram.
- **Who may log and ask?** Anyone with a token may do both. Tokens travel unencrypted, so the server belongs on the plant's own network.
- **Should a bin's stock ever be corrected by a survey?** It's only worked out from trucks and meters, so a steady error adds up. With trucks logged 5% heavy, as wet tons would be, the example plant after 30 days credits 100% of a sample to a truck 34 hours too early, with no warning. A command that logs a measured stock would stop the drift, and a capacity for each bin would show it.
- **Should an answer warn of a silent gauge?** It doesn't. A reading that's 20 days old counts as fully as a fresh one, which suits loggers that only report changes. Readings could expire instead.
- **Which ore does a full bin spill?** The oldest, as its meters take. So when 50 t are tipped into a full bin, the overflow gets the previous load. A bin that spills from the top would send on the newest.
- **Should a grade be given when little of the ore is assayed?** It is. With one assayed bag in 5,000 t, the reply is `grade 90.000 g/t for 0.00%`. An origin's line, such as `100.00% origin pit 90.000`, doesn't say how much of that origin was assayed. Either could be `?` below some share.
- **May the first sample after a restart take minutes?** It replays the log from `start`, even where that's empty, and other samples wait. That takes minutes with a year of the largest plant, or with a `start` in 1970. Saving the checkpoints would spare all but the first replay.
- **Should checkpoints' memory have a limit?** It has none. A 5 km belt whose gauges read 0.01 for a month, in place of 0, took 1.4 GB. Once memory runs out, later samples get `ERR down`. Thinning old checkpoints would bound it, and slow old samples.
- **Should samples from before a rebuild still be traced?** They aren't. Removing a belt or a meter that has readings makes every sample after its first get `ERR plant`, and moving `start` forward makes earlier ones `ERR early`. A plant's file with dated versions would keep both.

## Rules that must always hold
1. The shares of a sample total exactly 100%. What's small or unknown is grouped and labeled, and never credited to a named source.
2. Ore never appears at a point before it could have arrived.
3. A stopped belt holds its load until it moves again.
4. A bin empties in the order that it was filled, and a tank is evenly mixed.
5. The expected grade comes only from ore whose grade is known, and says how much of the sample that is.
6. An answer depends only on what has been logged. Datagrams that are repeated, late or out of order don't change it, so no truck is counted twice.
7. An entry that got `OK` is never lost.

## Other rules
- Belts and meters stand still from the plant's start until their first reading, and belts start bare. A reading holds until the next, however old it is.
- An answer reflects what has been logged so far, so it can change when a late entry arrives.
- A sample sees only entries from before its own second. Ore takes at least a second to pass through any unit.
- Ore that lands in a unit in the same second is blended. So is ore that leaves a unit in the same second, by whichever outlets.
- Ore that's fed to a stopped belt piles up at its tail, and moves off together when the belt starts.
- A sample from an empty unit or a bare part of a belt is 100% `unlogged`, and not an error.
- A truck may tip into any unit. To cancel a load, correct its weight to 0. Tickets are never reused.
- A search ends when no more than a millionth of the sample is left to follow. That counts as `small`.
- A share that rounds to 0.00% isn't listed.
- The plant's file applies to the whole log, so correcting a belt's length corrects past answers. After a rebuild, move `start` forward and give new opening stocks. Earlier entries are then ignored, so each belt and meter needs a fresh reading.
- Up to 256 samples wait their turn, and any more get `ERR busy`.
- A search that runs out of memory gets `ERR down`, and the samples behind it are still answered.
