# Reviews
Bugs 1 to 3 below have since been fixed, as has the lockout by repeats.

## 2027-01-08, at 2499e11
Two bugs: one of speed, and one small wrong label. No wrong percentage or balance, and no panic, was found.

In the inputs, `start` is 2024-01-01T00:00:00Z, and a time with no date is on that day.

### Bugs
**1. A sample with old stockpile ore in it takes over two minutes, every time, and holds up every station.**

The plant has 100 units. The bins `pile` and `rom` are metered to `t1`. The tanks `t1` to `t97` each open with 20 t and overflow above 20 t into the next, and the last into the exit `out`. Log a 100 t truck at `rom` every half hour through 2024, and:

    LOAD P pile 00:00:00 10000 0.5 low
    FLOW rom t1 00:00:00 200
    FLOW pile t1 2024-12-30T00:00:00Z 20

Ask `ORIGINS out 2024-12-29T00:00:00Z` first, so that the slow first answer (43 s) is over. Then:

| Question | Took |
|-|-|
| `ORIGINS out 2024-12-30T00:00:00Z`, before the pile is drawn on | 0.4 s |
| `ORIGINS out 2024-12-31T00:00:00Z`, which is 9.09% from the pile | 149 s |
| `TRACE pile 2024-12-31T00:00:00Z`, which is 100% load P | 129 s |
| `TRACE rom 2024-12-31T00:00:00Z`, from another station a second later | 128 s, against 0.04 s alone |

The answers are right, but should take seconds: the pile had one load, which lay still for 364 days. Drawing on an old stockpile is ordinary, and every sample downstream is this slow for as long as it goes on. Asking again is no faster. With 30 units, the two slow questions took 36 s and 40 s. README.md's 0.4 s for each day replayed does predict this, but its Limits warn of such waits only after a restart and for a long balance.

**2. A source with exactly 0.1% can be called `small`.** This is minor, since its percentage and the grade are right.

The plant is a bin `rom`, metered to a tank `mix`. Both start empty.

    LOAD A mix 00:00:00 999 1 north
    LOAD B rom 00:00:00 1 9 south
    FLOW rom mix 00:00:01 100
    FLOW rom mix 00:00:37 0
    TRACE mix 00:05:00

The last line should be `0.10% load B south 9.000`. B is 1 t of exactly 1,000 t, README.md names a source "with at least 0.1%", and NOTES.md makes it `small` only under that. The program gives `0.10% small 1`, and so does ORIGINS. It does name B if the same ton is moved at 36 or 3,600 t an hour.

### For the owner to decide
Each was seen on the built server, and the documents allow it.
- **A station's repeats can lock the others out.** README.md says to send a request again until it's answered, but each repeat takes one of the 256 places. After 256 repeats during one slow trace, another station got `ERR busy`. The repeats were then traced afresh, which took another 21 s. In bug 1's plant, two repeats a second would be enough.
- **A mistyped ticket can regrade another truck.** `ASSAY T2 7` got `OK` with no such load, and replaced the grade of a T2 that was logged later. `ASSAY t1 9` got `OK` and did nothing for T1. This is the open question in NOTES.md.
- **A correction of an assayed load's grade gets `OK`, and has no effect.** With T2 assayed at 7, correcting its `LOAD` to 3 left it at 7. No reply says which grades are assays.
- **The last millionth is left out of the grade, even one that's "for 100.00%".** Tip 1 kg at 10,000 g/t into a tank, and then 1,000 t at 1 g/t: the reply has 1.000, where the mean is 1.010. At the highest grade allowed, it has 1.000 for 2.000. It only matters for very rich material.

The limits that the owner has accepted on believed flows, old readings, a full bin, a grade that rests on little, and a rebuild were as README.md says. So `99.01% origin pit 90.000` can rest on one assayed bag of 25 kg in 5,000 t.

### What was tried
- 623 random plants, with loops, stops, measurements, corrections and assays, against a separate model that runs forward. All 163,000 traces and balances agreed. Each plant's final answers were the same after a restart, and with its log sent twice over in a shuffled order.
- Odd numbers, times and revisions, wrong tokens, and empty, overlong and non-UTF-8 datagrams.
- Eight callers racing for one assay's revision, 300 times. One won each time, and the next trace had its grade.
- Fifteen kills and stops during 267,000 assays. None of those checked after each restart was lost.
- A year of the example plant (1.6 million entries, every load assayed), and 28,000 entries sent during a two-minute trace, which waited under a second.
- A log from the build before assays, which gave the same answers.
- A second server on the same port or data (refused), data behind a link (works), and data replaced while in use (`ERR down`).
- Files cut short. The server refuses to start, but for a journal that's cut after a kill: then it logs the torn line, and runs without the entries that were cut off.
- Not tried: a full disk, running out of memory, and the limit of 25 trillion tons.

## 2027-01-08, at e66320f
A second look at the same code, where the review above didn't go. Its two bugs are still open. One more was found, of speed. No wrong answer or lost entry was found.

`start` and the times are as above.

### Bug
**3. Correcting an old ticket's origin or grade holds up every station for about two minutes.**

The plant has 100 units. The bin `rom` is metered to `t1`. The tanks `t1` to `t98` each open with 20 t and overflow above 20 t into the next, and the last into the exit `out`. Log `FLOW rom t1 00:00:00 200`, and a truck every half hour through 2024 and 2025, numbered from `LOAD T0 rom 00:00:00 100 2 pit`.

Ask `ORIGINS out 2025-12-31T00:00:00Z` once, so that the slow first answer (117 s) is over. Then ask it again after each of these:

| Sent just before | The question took |
|-|-|
| Nothing | 0.4 s |
| `ASSAY T47 3` | 0.4 s |
| `LOAD T48 rom 2024-01-02T00:00:00Z 100 2 east 1`, which changes only the origin | 117 s |
| `LOAD T49 rom 2024-01-02T00:30:00Z 100 2.5 pit 1`, which changes only the grade | 103 s |

After T48's correction, another station's `TRACE rom 2025-12-31T00:00:00Z` waited 116 s. The wait comes once after a correction, and grows with the ticket's age: 3.5 s for a month, and about a minute for a year. In the example plant, T48's correction took a trace from 0.06 s to 5.9 s.

The answers are right, but should take the usual 0.4 s. Neither correction moves any ore, both loads left the plant two years before the sample, and the reply is the same as before. A clerk who corrects old tickets one by one can cause the wait each time. README.md warns of such waits only after a restart and for a long balance.

### For the owner to decide
Each was seen on the built server, and the documents allow it.
- **A reading that was sent with the wrong time can't be withdrawn,** as a load, an assay or a measurement can. It can only be given its neighbor's value, and then it hides a later correction of that neighbor. With 100 t an hour from 00:00, a stray reading at 01:00 was set to 100 too. Correcting the 00:00 reading to 200 then gave `out 1100.000` for ten hours, where the logger meant 2,000.
- **An origin with a space and a number in it is read as a revision.** `LOAD A mix 00:00:00 50 1 pit 3` and `LOAD B mix 00:00:00 50 5 pit 4` both got `OK`, and ORIGINS gave `100.00% origin pit 3.000`. Correcting A to `pit-3` with revision 1 got `ERR stale`.
- **A search that runs out of memory slows the next station, and so does each repeat of it,** which README.md says to send after `ERR down`. With a month of bug 3's plant and `STET_MEMORY=48M`, a balance that took under 0.01 s took 5 s after each refused trace. That's as long as the first answer after a restart.

### What was tried
- Writes that fail, by a limit on the size of files, in place of a full disk. Entries got `ERR down`, questions were still answered, and logging went on once the limit was lifted. After a kill, the balance had just the tons that got `OK`.
- Searches that run out of memory while a logger writes. Every entry got `OK`, and was there after a kill.
- The limit of 25 trillion tons. It was as README.md says, and correcting the measurements brought the answers back.
- The data's files deleted, or with one bit flipped, one at a time, after a stop and after a kill. The server refused to start, said `ERR down`, or gave the same answers.
- 98 gauges that report each second for 12 hours (4.2 million entries). A trace took 3 to 7 s and 650 MB, and a logger waited at most 1.5 s. A sample with 60,000 origins took 0.6 s.
- Plant files with misplaced, repeated, null or too precise fields, a byte order mark, no units, the units in another order, and `start` moved each way.
- Five tanks in a row against the textbook curve, which agreed to about 0.01. Two loads piled on a stopped belt, sampled at each edge of the pile and in the seconds around its arrival.
- Floods of bad tokens, blanks and 60 KB datagrams, callers that leave before their reply, a sender's port of 0, and IPv6.
- A leap second, which counts as the next second, and two requests in one datagram, which were refused.
- Not tried: a disk that's really full, and listening on several interfaces.
