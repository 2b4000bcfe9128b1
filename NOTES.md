# Notes

## Open questions
There are none.

## Rules that must always hold
1. The shares of a sample total exactly 100%. What's small or unknown, such as a surplus, is grouped and labeled, and never credited to a truck or an origin.
2. Ore never appears at a point before it could have arrived, whatever is measured, and a shortfall never turns up anywhere later.
3. A stopped belt holds its load until it moves again.
4. A bin's loads leave in the order that they came, whatever is measured, and only a surplus goes ahead of them. A tank is evenly mixed.
5. The expected grade comes only from ore whose grade is known, and says how much of the sample that is.
6. A load has the same grade in every part of a reply, and at every place in the plant. An assay changes only grades, and never a share or a balance.
7. An answer depends only on what has been logged, which includes every entry that got `OK` before its request was sent, even if that request is a repeat. Earlier questions, restarts, and datagrams that are repeated, late or out of order make no difference, so no truck is counted twice.
8. An entry that got `OK` is never lost.
9. A balance adds up: before rounding, opening + in + surplus + unlogged − out − shortfall is exactly closing, and the next period opens with that closing.
10. However often a station repeats a request, it takes at most one of the 256 places.

## Other rules
These are the ones that neither SPEC.md nor README.md gives.

- Belts and meters stand still until their first reading, and belts start bare.
- Ore that's fed to a stopped belt piles up at its tail, and moves off together when the belt starts.
- A truck may tip into any unit, and a bin has no capacity.
- Tickets are never reused.
- Ore takes at least a second to pass through any unit. Ore that lands in a unit in the same second is blended, and so is ore that leaves it in the same second, by whichever outlets.
- A measurement changes nothing if the stock is at either end of its margin. Its correction comes before anything moves in its second, so meters and the overflow draw on the corrected stock, and a truck of that second lands afterward.
- A grade of 0 is a known grade.
- A withdrawal is a revision like any other. It may arrive before the assay that it withdraws, which is then `stale`.
- The plant's file applies to the whole log, so correcting a belt's length corrects past answers. After a rebuild, move `start` forward and give new opening stocks. Earlier entries are then ignored, so each belt and meter needs a fresh reading.
- A sample sees only entries from before its own second.
- The millionth that a search may leave unfollowed counts as `small`. Once it has gone back a day, it gives up each hour on any unit that holds at most a billionth of the sample, which comes out of the same millionth.
- A grade is given however little of the ore has a known one. But ore that a search gave up counts toward no grade, so if no other ore had one, the grade is `?`.
- A share that rounds to 0.00% isn't listed.
- A balance that has several faults is refused first for `from`, then `to`, then its place, and last for running backward.
- The repeat of a question that's being answered joins the back of the line once the first reply is sent, even if all 256 places are taken.
- An entry that's sent again with the same values at a later revision doesn't slow the next question.
- When a search runs out of memory, the questions behind it are still answered.
