# Notes

## Open questions
- **Should a grade rest on under a billionth of a sample?** A search that goes back over a day gives up such traces, so that they can't keep it busy while other ore lies in a bin. That changes the count on a `small` line. But if a trace was the only graded ore of a sample or an origin, that grade is now `?`, and a trace can decide which of two tied shares gets a spare 0.01%.

## Rules that must always hold
1. The shares of a sample total exactly 100%. What's small or unknown is grouped and labeled, and never credited to a named source.
2. Ore never appears at a point before it could have arrived.
3. A stopped belt holds its load until it moves again.
4. A bin empties in the order that it was filled, except that a surplus goes ahead of the rest. A tank is evenly mixed.
5. The expected grade comes only from ore whose grade is known, and says how much of the sample that is.
6. An answer depends only on what has been logged. Datagrams that are repeated, late or out of order don't change it, so no truck is counted twice.
7. An entry that got `OK` is never lost.
8. A balance adds up: before rounding, opening + in + surplus + unlogged − out − shortfall is exactly closing, and the next period opens with that closing.
9. Surplus is never credited to a truck or an origin, and a shortfall never turns up anywhere later.
10. No measurement makes ore appear in a unit before it could have arrived there, or changes the order of the loads in a bin.
11. An assay changes only grades, and never a share or a balance.
12. A load has the same grade in every part of a reply, and at every place in the plant.
13. An answer reflects every entry that got `OK` before its request was sent, even if that request is a repeat.
14. However often a station repeats a request, it takes at most one of the 256 places.
15. An answer doesn't depend on which questions were asked before it, or on whether the server was restarted.

## Other rules
- A logged flow is a measurement, and not a setpoint. If a meter shows ore leaving a unit that the log has emptied, that ore is real, and dilutes the shares downstream as `unlogged`.
- A source is a truckload, or with ORIGINS, its origin. It's `small` if it's outside the 16 largest, or the search finds it to have under 0.0995%. So one of them with 0.1% is always named, and one with under 0.099% never is.
- Anyone with a token may both log and ask.
- Belts and meters stand still from the plant's start until their first reading, and belts start bare. A reading holds until the next, however old it is, and no answer warns of a silent gauge.
- An answer reflects what has been logged so far, so it can change when a late entry arrives.
- A sample sees only entries from before its own second. Ore takes at least a second to pass through any unit.
- Ore that lands in a unit in the same second is blended. So is ore that leaves a unit in the same second, by whichever outlets.
- A bin has no capacity. If it has an overflow, that takes the oldest ore, as its meters do.
- A measurement moves a unit's stock to the nearer end of its margin, and changes nothing if the stock is within it, ends included. A late or corrected earlier entry changes that correction, as if it had been logged on time.
- A shortfall takes the ore nearest a bin's outlet, or evenly from a tank. A surplus goes ahead of all of a bin's ore, or is mixed into a tank, and has no grade.
- A correction comes before anything moves in its second. Meters and the overflow draw on the corrected stock, and a truck of that second lands afterward.
- Unlike a sample, a balance's `opening` and `closing` reflect a measurement in their own second. Each figure is rounded by itself, halves up.
- A balance that has several faults is refused first for `from`, then `to`, then its place, and last for running backward.
- Ore that's fed to a stopped belt piles up at its tail, and moves off together when the belt starts.
- A sample from an empty unit or a bare part of a belt is 100% `unlogged`, and not an error.
- A truck may tip into any unit. To cancel a load, correct its weight to 0. Tickets are never reused.
- A load's grade is its assay's, or the one that `LOAD` gave if it has no assay or that was withdrawn. An assay has no time, so it counts for every sample that has the load's ore.
- A load and its assay each have their own revisions. An assay still stands after its load is corrected, even to another grade, and repeating the `LOAD` is no conflict.
- A withdrawal is a revision like any other. It may arrive before the assay that it withdraws, which is then `stale`.
- A grade is given however little of the ore is assayed.
- A search ends when no more than a millionth of the sample is left to follow. That counts as `small`. Once it has gone back a day, it also gives up each hour on any unit that holds at most a billionth, and that comes out of the same millionth.
- A share that rounds to 0.00% isn't listed.
- The plant's file applies to the whole log, so correcting a belt's length corrects past answers. After a rebuild, move `start` forward and give new opening stocks. Earlier entries are then ignored, so each belt and meter needs a fresh reading, and earlier samples can't be traced.
- Up to 256 different requests for samples and balances wait their turn, and any more get `ERR busy`. Those that are being traced have no place.
- A repeat of a request that's being traced gets a search and a reply of its own, after those who are waiting. It only needs a place once the first reply is sent, and gets one even if all 256 are taken.
- A correction that moves no ore doesn't slow the next question. That's one which changes only a load's origin or grade, or sends an entry's values again at a later revision.
- The time that a sample's ore only spent lying in a bin adds little to the wait, even if that bin was added to, drawn on or surveyed meanwhile.
- Checkpoints aren't saved, so the first answer after a restart replays the log from `start`. Their memory has no limit.
- A search that runs out of memory gets `ERR down`, and the samples behind it are still answered.
