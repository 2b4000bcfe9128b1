# Whose Ore Is This

A UDP server that traces a sample taken anywhere in a processing plant back to the truckloads of ore that it probably came from. Loggers send it deliveries, belt speeds, flow rates and measured stocks, and the lab sends it assays. A sampling station sends a place and a time, and gets each source's share of the sample and the expected grade.

## Try it

    stet build
    TOKENS=lab:change-me-0123456789 tmp/main --listen 127.0.0.1:7070 --plant example/plant.json --data data

Then, in another bash:

    exec 3<>/dev/udp/127.0.0.1/7070
    ask() { echo "change-me-0123456789 q1 $*" >&3; timeout 5 dd bs=1400 count=1 status=none <&3; }
    ask LOAD T1 rom 2027-01-01T06:00:00Z 90 2.4 north-pit
    ask LOAD T2 rom 2027-01-01T06:20:00Z 110 0.8 stockpile
    ask SPEED cv1 2027-01-01T06:00:00Z 2
    ask FLOW rom cv1 2027-01-01T06:00:00Z 200
    ask TRACE mill 2027-01-01T07:10:00Z

The last reply is:

    q1 OK
    grade 1.399 g/t for 95.77%
    59.93% load T2 stockpile 0.800
    35.84% load T1 north-pit 2.400
    4.23% unknown opening-stock

## The plant
The plant's file is JSON, like example/plant.json. `start` is when the log begins, and `units` lists up to 100 units, with up to 200 links between them. Streams may split, join and loop back.

| `kind` | What it does | Fields besides `name` | A sample is |
|-|-|-|-|
| `belt` | Delays ore, by its logged speed | `meters`, `to` | The ore at its head, or at `@meters` from its tail |
| `bin` | Empties in the order that it was filled | `opening_tons`, `metered_to`, `overflow`, all optional | The ore at its outlet |
| `tank` | Mixes evenly, as a mill or a leach tank does | The same as a bin's | Its contents |
| `exit` | Is where ore leaves the plant | None | What arrived in the last second |

Each unit in `metered_to` gets a logged flow. An `overflow` gets whatever that leaves above `above_tons`, so a train of tanks needs no meters.

## The protocol
A request is one datagram of up to 1,024 bytes, with the words `TOKEN TAG COMMAND ARGUMENTS`. The token is one from TOKENS, which holds `name:token` pairs with commas between them. The tag is yours to choose, and the reply begins with it. A datagram that's longer, or lacks a valid token and tag, gets no reply. Every request is safe to repeat, so send it again until it's answered.

| Command | Meaning |
|-|-|
| `LOAD ticket place time tons grade origin [revision]` | A truck tipped its load. The tons are dry, like a meter's. The grade is in grams per ton, or `?` if it isn't known |
| `ASSAY ticket grade [revision]` | The lab's grade for that truckload, in place of the one that `LOAD` gave. `?` withdraws the assay |
| `SPEED belt time meters-a-second [revision]` | A belt's speed from then on. 0 stops it |
| `FLOW from to time tons-an-hour [revision]` | A meter's flow of dry ore from then on |
| `STOCK place time tons margin [revision]` | A bin or a tank held that many dry tons, give or take the margin, as that second began |
| `TRACE place[@meters] time` | Which truckloads is this sample from? |
| `ORIGINS place[@meters] time` | The same, added up by origin |
| `BALANCE place from to` | What came into this bin or tank, what left it, and how far off were the meters? |

- Tags and names have 1 to 24 letters, digits, `-`, `_` or `.`. Times are RFC 3339, in whole seconds.
- A load's tons (up to 10,000), a stock and its margin (100,000,000) and grades (1,000,000) have up to three decimal places. Speeds (100), flows (100,000) and meters (100,000) have up to two.
- An entry gets `OK` once it's on disk. Entries may come late and in any order.
- To correct an entry, send it with a higher revision. The first is 0. A load or an assay is known by its ticket, a reading by its belt or meter and its time, and a measurement by its place and time.

A sample's reply is at most 1,400 bytes. After `OK` comes the expected grade, with the percentage of the sample whose grade is known. Then come the shares, which total exactly 100.00%:

| After the percentage | Meaning |
|-|-|
| `load TICKET ORIGIN GRADE`, `origin NAME GRADE` | One of the 16 largest sources, with at least 0.1% |
| `small COUNT` | All the other known sources |
| `unknown opening-stock` | Ore that was in the plant before the log began |
| `unknown unlogged` | Ore that was sampled or metered where the log has none |
| `unknown surplus` | Ore that a measurement added |

A refusal is `ERR`, a word and a sentence. After `busy` or `down`, try again later. The other words are `command`, `usage`, `value`, `place`, `early` (before the start), `future` (over five minutes ahead), `conflict` (that revision has other values), `stale` (a later one is logged) and `plant` (the plant's file no longer fits the log).

## Assays
An assay has no time. It counts for every sample that has the load's ore, even one that was traced before: on the load's line, in its origin's grade, in the expected grade and in the percentage that has a grade. A grade of 0 is a known grade. An assay never changes a share or a balance.

An assay's revisions are its own, apart from its load's. It may arrive before the load, and **it still stands after the load is corrected,** even to another grade. To go back to the grade that `LOAD` gave, send `?` with a higher revision.

## Stocks and balances
A unit's stock is worked out from trucks and meters, so their errors add up until a `STOCK` entry puts it right. If the stock is within the margin, ends included, nothing changes, so a noisy sensor corrects only real drift, and a large enough margin cancels a measurement. Otherwise the stock moves to the nearer end.

- Ore that's taken away is a **shortfall**, and goes nowhere. A bin loses the ore nearest its outlet, and a tank loses evenly.
- Ore that's added is a **surplus**, and has no grade. It goes ahead of all the rest in a bin, and is mixed into a tank.

**A measurement corrects only what follows it.** Samples at or before its second keep their answers, however far the stock had drifted by then. The correction comes before anything moves in that second, so a truck of that second lands afterward.

A balance covers a bin or a tank from the start of second `from` to the start of second `to`, which may be the same. After `OK` come these seven lines, each a word and tons, such as `shortfall 50.000`:

| Word | Tons |
|-|-|
| `opening` | The stock at `from` |
| `in` | From trucks and other units |
| `surplus` | Added by measurements |
| `unlogged` | Metered out when the unit had none to give |
| `out` | All that its meters and overflow carried, `unlogged` included |
| `shortfall` | Taken away by measurements |
| `closing` | The stock at `to` |

Unlike a sample, `opening` and `closing` reflect a measurement in their own second. So a balance from one survey to the next shows the later one's correction, and not the earlier one's. Each figure is rounded by itself to three decimal places, halves up, so the printed ones may not quite add up. A balance waits its turn like a sample, with the same refusals, and gets `ERR value` if `to` is before `from`.

## Limits
- **Flows are believed.** A site that logs setpoints has to log 0 when a bin runs dry, or the difference goes downstream as `unlogged`.
- **Readings never expire.** One that's 20 days old counts as fully as a fresh one, with no warning.
- **A full bin spills its oldest ore.** When 50 t are tipped into it, the overflow gets the previous load.
- **A grade may rest on very little.** With one assayed bag in 5,000 t, the reply is `grade 90.000 g/t for 0.00%`. An origin's line doesn't say how much of that origin was assayed.
- **A mistyped ticket isn't noticed.** Its assay gets `OK`, and counts for any load that has that ticket, now or later, until it's withdrawn.
- **Tokens travel unencrypted,** and each may both log and ask, so the server belongs on the plant's own network.
- **The first answer after a restart can take minutes,** with a year of the largest plant, or with a `start` in 1970. It replays the log from `start`, even where that's empty, and other questions wait.
- **Checkpoints can fill the memory.** A 5 km belt whose gauges read 0.01 for a month, in place of 0, took 1.4 GB. Once memory runs out, later questions get `ERR down`.
- **A rebuild makes earlier samples untraceable.** Removing a belt or a meter that has readings, or a bin or a tank that has measurements, makes every sample after its first get `ERR plant`, and moving `start` forward makes earlier ones `ERR early`.
- **A long balance takes a while,** since it replays its whole period, and other questions wait. A year of the example plant took 4 s, and 200 days of the largest took 32 s.
- **A unit can't hold over 25 trillion tons.** It takes some 256,000 of the largest surpluses to get there, and later questions then get `ERR down` until those are corrected.

## How it works
src/plant.stet runs the log forward a second at a time, to find how much ore moved where. src/trail.stet then follows the sample backward through those movements. src/tracer.stet keeps a checkpoint for every six hours, so that a search replays only the time that the sample's ore spent in the plant. src/desk.stet then gives the loads that were found their assays, so an assay spoils no checkpoint. src/balance.stet adds up a unit's figures as a period is replayed. Three files are only there for claims to refer to: src/past.stet says what a log means, src/plain.stet is the search without checkpoints, and src/route.stet says when ore could have arrived. The longer proofs are in src/proofs/.

With a year of readings each minute (1.6 million entries), the example plant took 30 ms to trace a sample from its tails, in under 70 MB. The first trace after a restart replays the whole log, which took 2.3 s. The largest plant takes about 0.4 s for each day that it replays. A sample that had a million assayed loads in it took about 8 s and 580 MB. Samples are traced one at a time, and loggers are answered meanwhile, though they may wait a second or so.

Checkpoints stay in memory, and grow by about 35 KB a year for each second that ore spends on belts. A search also holds six hours of entries at once, which took about 7 MB for each gauge that reports every second.

## What's proved and what's tested
Proved, for every plant and every log:
- **Nothing is found early.** A search only credits a load that's in the log, was tipped before the sample was taken, and had a route to it in time. That route goes the whole length of each belt at its logged speeds, waits in each bin for the ore ahead of it (more after a surplus, and less after a shortfall), takes at least a second in each unit, and only uses a link while that's carrying ore.
- **A stopped belt holds its load.** From a logged speed of 0 until a reading starts it again, nothing leaves a belt and nothing on it shifts. A moving belt loses no ore and makes none. Each second's feed starts to fall off no sooner than its front edge passes the head, and is all off once its back edge gets there.
- **The plant follows its log.** A reading holds until the next, a meter carries its logged rate, and an overflow carries what's above its level. Before anything moves in its second, a measurement moves the stock to the nearer end of its margin, unless it's already within it. Otherwise a unit's stock changes by just what arrived and what was drawn.
- **Bins keep their order, and tanks mix.** A search starts in the ore at the sample's spot, and only starts as `unlogged` if the log has none there. From then on, a bin's latest arrival is behind all its other ore, and a tank's arrival gets its share of the sample by weight. So does each inlet and truck that fed a unit in the same second, and any unlogged ore. No part of the sample is lost or made, and at most a millionth isn't followed to the end.
- **A correction isn't anyone's ore.** When a search goes back through a surplus, the part of the sample that lay in it is labeled `surplus`, and isn't followed any further. That's the ore at a bin's outlet, or a tank's share by weight, and the ore behind it keeps its order. When it goes back through a shortfall, none of the sample is in the ore that was taken away.
- **A balance adds up.** Before rounding, opening + in + surplus + unlogged − out − shortfall is exactly closing, and the next period opens with that closing. Each figure is what the log gives for that period, and is rounded to the nearest kilogram, halves up.
- **An assay changes only grades.** Once a search is over, each load that it found is given its ticket's assay, or keeps the grade from `LOAD` if there's none or that was withdrawn. That doesn't depend on where or when the sample was taken, and nothing else that the search found changes. Logging an assay changes no load, reading or measurement, which are all that a search or a balance is worked out from. Logging one of those changes no assay.
- **A report says what the search found.** Its shares total exactly 100%, and each is within 0.01 of what was found for that load, origin or kind of unknown ore. The 16 largest sources with at least 0.1% are named, and the rest are `small`. Each grade is the weighted mean of the known grades, to the nearest 0.001, and the percentage that has a grade is to the nearest 0.01.
- **Checkpoints don't change an answer.** A sample's or a balance's is the one that a run with no checkpoints gives. That still holds after any late entry or correction, if the tracer is told a time that's no later than the change.
- **The log keeps what it confirms.** An entry, which may be an assay, only gets `OK` once the store has saved it, and no other entry changes. The log takes it unless a later revision is logged, or the same one with other values. The log has one load and one assay for a ticket, one reading for a gauge and a second, and one measurement for a place and a second. No change can remove an entry, replace it without a later revision, or leave the hours that it affects unmarked. No request is carried out until its token has passed.

Where those proofs stop:
- They cover the calls that return. That a search or a balance never panics is only tested, on generated plants with the smallest and largest amounts.
- Those about a search or a balance suppose that it's given what's logged, and told of each change. src/desk.stet does that, by reading the log back by time and passing on the first marked hour. That's only tested, against fresh answers, with generated corrections and with writes that race a trace.
- That every report is made from the assayed grades, as of the same version of the log as its search, is only tested. So is that a grade never decides a tie between shares, or which way one is rounded.
- That ore isn't found *late* is proved for one belt or one bin at a time, and tank mixing and corrections for one second. The shares over a whole route are only tested, against a plain model that runs forward. So is that a shortfall turns up nowhere along it.
- Reading a request, reading the links and amounts in the plant's file, printing a report or a balance and sending it to the right station are only tested. So is that every station hears when a search runs out of memory.
- They take the word of Stet's libraries for the store and for checking a token. That a confirmed entry survives crashes and disk faults is only tested.

Checked at run time as well: the parts that a search found add up to the whole sample, the entries that it replays are in order of time, and each change to the log keeps the rules above.
