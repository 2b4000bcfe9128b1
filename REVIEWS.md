# Reviews

## 2027-01-08, at 2499e11
Two bugs: one of speed, and one small wrong label. No wrong percentage or balance, and no panic, was found.

In the inputs, `start` is 2024-01-01T00:00:00Z, and a time with no date is on that day.

### Bugs
**1. A sample with old stockpile ore in it takes over two minutes, every time, and holds up every station.**

The plant has 100 units. The bins `pile` and `rom` are metered to `t1`. The tanks `t1` to `t97` each open with 20 t and overflow above 20 t into the next, and the last into the exit `out`. Log a 100 t truck at `rom` every half hour through 2024, and:

    LOAD P pile 00:00:00 10000 0.5 low
    FLOW rom t1 00:00:00 200
    FLOW pile t1 2024-12-30T00:00:00Z 20

Ask `ORIGINS out 2024-12-29T00:00:00Z` first, so that the slow first answer (43 s) is over. Then:

| Question | Took |
|-|-|
| `ORIGINS out 2024-12-30T00:00:00Z`, before the pile is drawn on | 0.4 s |
| `ORIGINS out 2024-12-31T00:00:00Z`, which is 9.09% from the pile | 149 s |
| `TRACE pile 2024-12-31T00:00:00Z`, which is 100% load P | 129 s |
| `TRACE rom 2024-12-31T00:00:00Z`, from another station a second later | 128 s, against 0.04 s alone |

The answers are right, but should take seconds: the pile had one load, which lay still for 364 days. Drawing on an old stockpile is ordinary, and every sample downstream is this slow for as long as it goes on. Asking again is no faster. With 30 units, the two slow questions took 36 s and 40 s. README.md's 0.4 s for each day replayed does predict this, but its Limits warn of such waits only after a restart and for a long balance.

**2. A source with exactly 0.1% can be called `small`.** This is minor, since its percentage and the grade are right.

The plant is a bin `rom`, metered to a tank `mix`. Both start empty.

    LOAD A mix 00:00:00 999 1 north
    LOAD B rom 00:00:00 1 9 south
    FLOW rom mix 00:00:01 100
    FLOW rom mix 00:00:37 0
    TRACE mix 00:05:00

The last line should be `0.10% load B south 9.000`. B is 1 t of exactly 1,000 t, README.md names a source "with at least 0.1%", and NOTES.md makes it `small` only under that. The program gives `0.10% small 1`, and so does ORIGINS. It does name B if the same ton is moved at 36 or 3,600 t an hour.

### For the owner to decide
Each was seen on the built server, and the documents allow it.
- **A station's repeats can lock the others out.** README.md says to send a request again until it's answered, but each repeat takes one of the 256 places. After 256 repeats during one slow trace, another station got `ERR busy`. The repeats were then traced afresh, which took another 21 s. In bug 1's plant, two repeats a second would be enough.
- **A mistyped ticket can regrade another truck.** `ASSAY T2 7` got `OK` with no such load, and replaced the grade of a T2 that was logged later. `ASSAY t1 9` got `OK` and did nothing for T1. This is the open question in NOTES.md.
- **A correction of an assayed load's grade gets `OK`, and has no effect.** With T2 assayed at 7, correcting its `LOAD` to 3 left it at 7. No reply says which grades are assays.
- **The last millionth is left out of the grade, even one that's "for 100.00%".** Tip 1 kg at 10,000 g/t into a tank, and then 1,000 t at 1 g/t: the reply has 1.000, where the mean is 1.010. At the highest grade allowed, it has 1.000 for 2.000. It only matters for very rich material.

The limits that the owner has accepted on believed flows, old readings, a full bin, a grade that rests on little, and a rebuild were as README.md says. So `99.01% origin pit 90.000` can rest on one assayed bag of 25 kg in 5,000 t.

### What was tried
- 623 random plants, with loops, stops, measurements, corrections and assays, against a separate model that runs forward. All 163,000 traces and balances agreed. Each plant's final answers were the same after a restart, and with its log sent twice over in a shuffled order.
- Odd numbers, times and revisions, wrong tokens, and empty, overlong and non-UTF-8 datagrams.
- Eight callers racing for one assay's revision, 300 times. One won each time, and the next trace had its grade.
- Fifteen kills and stops during 267,000 assays. None of those checked after each restart was lost.
- A year of the example plant (1.6 million entries, every load assayed), and 28,000 entries sent during a two-minute trace, which waited under a second.
- A log from the build before assays, which gave the same answers.
- A second server on the same port or data (refused), data behind a link (works), and data replaced while in use (`ERR down`).
- Files cut short. The server refuses to start, but for a journal that's cut after a kill: then it logs the torn line, and runs without the entries that were cut off.
- Not tried: a full disk, running out of memory, and the limit of 25 trillion tons.
