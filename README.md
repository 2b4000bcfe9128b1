# Whose Ore Is This

A UDP server that traces a sample taken anywhere in a processing plant back to the truckloads of ore that it probably came from. Loggers send it deliveries, belt speeds, flow rates and measured stocks, and the lab sends it assays. A sampling station sends a place and a time, and gets each source's share of the sample and the expected grade.

## Try it

    stet build
    TOKENS=lab:change-me-0123456789 tmp/main --listen 127.0.0.1:7070 --plant example/plant.json --data data

Then, in another bash:

    exec 3<>/dev/udp/127.0.0.1/7070
    ask() { echo "change-me-0123456789 q1 $*" >&3; timeout 5 dd bs=1400 count=1 status=none <&3; }
    ask LOAD T1 rom 2027-01-01T06:00:00Z 90 2.4 north-pit
    ask LOAD T2 rom 2027-01-01T06:20:00Z 110 0.8 stockpile
    ask SPEED cv1 2027-01-01T06:00:00Z 2
    ask FLOW rom cv1 2027-01-01T06:00:00Z 200
    ask TRACE mill 2027-01-01T07:10:00Z

The last reply is:

    q1 OK
    grade 1.399 g/t for 95.77%
    59.93% load T2 stockpile 0.800
    35.84% load T1 north-pit 2.400
    4.23% unknown opening-stock

## The plant
The plant's file is JSON, like example/plant.json. `start` is when the log begins, and `units` lists up to 100 units, with up to 200 links between them. Streams may split, join and loop back.

| `kind` | What it does | Fields besides `name` | A sample is |
|-|-|-|-|
| `belt` | Delays ore, by its logged speed | `meters`, `to` | The ore at its head, or at `@meters` from its tail |
| `bin` | Empties in the order that it was filled | `opening_tons`, `metered_to`, `overflow`, all optional | The ore at its outlet |
| `tank` | Mixes evenly, as a mill or a leach tank does | The same as a bin's | Its contents |
| `exit` | Is where ore leaves the plant | None | What arrived in the last second |

Each unit in `metered_to` gets a logged flow. An `overflow` gets whatever that leaves above `above_tons`, so a train of tanks needs no meters.

## The protocol
A request is one datagram of up to 1,024 bytes, with the words `TOKEN TAG COMMAND ARGUMENTS`. The token is one from TOKENS, which holds `name:token` pairs with commas between them. The tag is yours to choose, and the reply begins with it. A datagram that's longer, or lacks a valid token and tag, gets no reply. Every request is safe to repeat, so send it again until it's answered.

Up to 256 different questions wait their turn. A *repeat* is the same question with the same tag, from the same address and port. It's never `busy`, and takes no place of its own. If the first is still waiting, they share one reply. If the first is being traced, that reply comes first, and the repeat then gets its own, which reflects all that was logged before the repeat was sent. To tell two such replies apart, ask with a new tag.

| Command | Meaning |
|-|-|
| `LOAD ticket place time tons grade origin [revision]` | A truck tipped its load. The tons are dry, like a meter's. The grade is in grams per ton, or `?` if it isn't known |
| `ASSAY ticket grade [revision]` | The lab's grade for that truckload, in place of the one that `LOAD` gave. `?` withdraws the assay |
| `SPEED belt time meters-a-second [revision]` | A belt's speed from then on. 0 stops it |
| `FLOW from to time tons-an-hour [revision]` | A meter's flow of dry ore from then on |
| `STOCK place time tons margin [revision]` | A bin or a tank held that many dry tons, give or take the margin, as that second began |
| `TRACE place[@meters] time` | Which truckloads is this sample from? |
| `ORIGINS place[@meters] time` | The same, added up by origin |
| `BALANCE place from to` | What came into this bin or tank, what left it, and how far off were the meters? |

- Tags and names have 1 to 24 letters, digits, `-`, `_` or `.`. Times are RFC 3339, in whole seconds.
- A load's tons (up to 10,000), a stock and its margin (100,000,000) and grades (1,000,000) have up to three decimal places. Speeds (100), flows (100,000) and meters (100,000) have up to two.
- An entry gets `OK` once it's on disk. Entries may come late and in any order.
- To correct an entry, send it with a higher revision. The first is 0. A load or an assay is known by its ticket, a reading by its belt or meter and its time, and a measurement by its place and time.

A sample's reply is at most 1,400 bytes. After `OK` comes the expected grade, with the percentage of the sample whose grade is known. Then come the shares, which total exactly 100.00%:

| After the percentage | Meaning |
|-|-|
| `load TICKET ORIGIN GRADE`, `origin NAME GRADE` | One of the 16 largest sources. It's always named if it has 0.1%, and never if it has under 0.099% |
| `small COUNT` | All the other known sources |
| `unknown opening-stock` | Ore that was in the plant before the log began |
| `unknown unlogged` | Ore that was sampled or metered where the log has none |
| `unknown surplus` | Ore that a measurement added |

A refusal is `ERR`, a word and a sentence. After `busy` or `down`, try again later. The other words are `command`, `usage`, `value`, `place`, `early` (before the start), `future` (over five minutes ahead), `conflict` (that revision has other values), `stale` (a later one is logged, as in `ERR stale revision 3 is already logged`, so a correction needs 4) and `plant` (the plant's file no longer fits the log).

## Assays
An assay has no time. It counts for every sample that has the load's ore, even one that was traced before: on the load's line, in its origin's grade, in the expected grade and in the percentage that has a grade. A grade of 0 is a known grade. An assay never changes a share or a balance.

An assay's revisions are its own, apart from its load's. It may arrive before the load, and **it still stands after the load is corrected,** even to another grade. To go back to the grade that `LOAD` gave, send `?` with a higher revision.

## Stocks and balances
A unit's stock is worked out from trucks and meters, so their errors add up until a `STOCK` entry puts it right. If the stock is within the margin, ends included, nothing changes, so a noisy sensor corrects only real drift, and a large enough margin cancels a measurement. Otherwise the stock moves to the nearer end.

- Ore that's taken away is a **shortfall**, and goes nowhere. A bin loses the ore nearest its outlet, and a tank loses evenly.
- Ore that's added is a **surplus**, and has no grade. It goes ahead of all the rest in a bin, and is mixed into a tank.

**A measurement corrects only what follows it.** Samples at or before its second keep their answers, however far the stock had drifted by then. The correction comes before anything moves in that second, so a truck of that second lands afterward.

A balance covers a bin or a tank from the start of second `from` to the start of second `to`, which may be the same. After `OK` come these seven lines, each a word and tons, such as `shortfall 50.000`:

| Word | Tons |
|-|-|
| `opening` | The stock at `from` |
| `in` | From trucks and other units |
| `surplus` | Added by measurements |
| `unlogged` | Metered out when the unit had none to give |
| `out` | All that its meters and overflow carried, `unlogged` included |
| `shortfall` | Taken away by measurements |
| `closing` | The stock at `to` |

Unlike a sample, `opening` and `closing` reflect a measurement in their own second. So a balance from one survey to the next shows the later one's correction, and not the earlier one's. Each figure is rounded by itself to three decimal places, halves up, so the printed ones may not quite add up. A balance waits its turn like a sample, with the same refusals, and gets `ERR value` if `to` is before `from`.

## Limits
- **Flows are believed.** A site that logs setpoints has to log 0 when a bin runs dry, or the difference goes downstream as `unlogged`.
- **Readings never expire.** One that's 20 days old counts as fully as a fresh one, with no warning.
- **A full bin spills its oldest ore.** When 50 t are tipped into it, the overflow gets the previous load.
- **A grade may rest on very little.** With one assayed bag in 5,000 t, the reply is `grade 90.000 g/t for 0.00%`. An origin's line doesn't say how much of that origin was assayed.
- **A mistyped ticket isn't noticed.** An assay whose ticket has no load gets `OK`, and waits for it. It counts for any load that has that ticket, now or later, until it's withdrawn.
- **An origin can't have a space,** and a number after it is read as a revision. So `pit 3` is logged as `pit` at revision 3, and gets `OK`. Write `pit-3`.
- **A reading can be corrected, but not withdrawn.** One that was sent with the wrong time can only be given its neighbor's value, and then has to be corrected whenever that is.
- **Tokens travel unencrypted,** and each may both log and ask, so the server belongs on the plant's own network.
- **The first answer after a restart can take minutes,** with a year of the largest plant, or with a `start` in 1970. It replays the log from `start`, even where that's empty, and other questions wait.
- **A late or corrected entry that moves ore long ago makes the next question slow,** since the log is replayed from that entry on. So does a search that runs out of memory, after which it's replayed from `start`. Correcting only a load's origin or grade doesn't.
- **Checkpoints can fill the memory.** A 5 km belt whose gauges read 0.01 for a month, in place of 0, took 1.4 GB. Once memory runs out, later questions get `ERR down`.
- **A rebuild makes earlier samples untraceable.** Removing a belt or a meter that has readings, or a bin or a tank that has measurements, makes every sample after its first get `ERR plant`, and moving `start` forward makes earlier ones `ERR early`.
- **A sample with many old deliveries in it takes a while.** The time that they lay in a bin costs next to nothing, but each six hours in which any of them arrived is replayed, as is each in which a surplus in the sample was added. In a plant of 100 units, a sample with a truck from every day of a year took 20 s.
- **A long balance takes a while,** since it replays its whole period, and other questions wait. A year of the example plant took 4 s, and 200 days of the largest took 32 s.
- **A unit can't hold over 25 trillion tons.** It takes some 256,000 of the largest surpluses to get there, and later questions then get `ERR down` until those are corrected.

## How it works
src/plant.stet runs the log forward a second at a time, to find how much ore moved where. src/trail.stet then follows the sample backward through those movements. src/tracer.stet keeps a checkpoint for every six hours, and src/stay.stet notes which ore stayed in its unit from each to the next. A search replays only the six hours in which some of the sample's ore left a truck or a unit, or was added as a surplus, and src/skip.stet takes it over the rest. src/desk.stet then gives the loads that were found their assays, so an assay spoils no checkpoint. src/balance.stet adds up a unit's figures as a period is replayed. Three files are only there for claims to refer to: src/past.stet says what a log means, src/plain.stet is the search without checkpoints, and src/route.stet says when ore could have arrived. The longer proofs are in src/proofs/.

With a year of readings each minute (1.6 million entries), the example plant took 30 ms to trace a sample from its tails, in under 70 MB. The first trace after a restart replays the whole log, which took 2.3 s. The largest plant takes about 0.4 s for each day that it replays, and under a second for a sample with year-old ore from a pile. A sample that had a million assayed loads in it took about 8 s and 580 MB. Samples are traced one at a time, and loggers are answered meanwhile, though they may wait a second or so.

Checkpoints stay in memory, and grow by about 35 KB a year for each second that ore spends on belts. A search also holds six hours of entries at once, which took about 7 MB for each gauge that reports every second.

## What's proved and what's tested
A *search* is the work of following a sample back to its trucks, and a *report* is the shares and the grade that are made from what it found. A *checkpoint* is the plant's state at some time, kept so that a later question can start from there.

Proved, for every plant and every log:
- **No load is found early.** A search only finds a load that's in the log, was tipped before the sample was taken, and had a route to it in time. That route rides each belt at its logged speeds, waits in each bin for the ore ahead of it, takes at least a second in each unit, and only uses a link while that's carrying ore.
- **A stopped belt holds its load.** From a logged speed of 0 until a reading starts it again, nothing leaves a belt and nothing on it shifts. A moving belt loses no ore and makes none. Ore falls off once it has been carried the belt's length, to within one second's travel.
- **The plant follows its log.** A reading holds until the next, a meter carries its logged rate, and an overflow carries what's above its level. A measurement moves a stock that's outside its margin to the nearer end, before anything moves in that second. Otherwise a stock changes by just what arrived and what left.
- **A search accounts for the whole sample.** It starts in the ore at the sample's spot (on a belt, to within one second's travel), or as `unlogged` if the log has no ore there. No part of the sample is lost or made, and at most a millionth isn't followed to the end.
- **Bins keep their order, and tanks mix,** in each step of a search. What arrives in a bin is behind all its other ore, and what arrives in a tank gets its share of the sample by weight. Ore that arrives or leaves in the same second is shared by weight too, among trucks, inlets and unlogged ore.
- **A surplus or a shortfall isn't anyone's ore,** in each step of a search. The part of a sample that lay in a surplus is labeled `surplus`, and is followed no further. That's the ore at a bin's outlet, or a tank's share by weight. None of a sample is in the ore that a shortfall took away.
- **A balance adds up.** Before rounding, opening + in + surplus + unlogged − out − shortfall is exactly closing, and the next period opens with that closing. Each figure is what the log gives for that period, and is rounded to the nearest kilogram, halves up.
- **An assay changes only grades.** Each load that a search found gets its ticket's assay, wherever and whenever the sample was taken. With no assay, or a withdrawn one, it keeps the grade from `LOAD`. Nothing else that the search found changes. Logging an assay changes no load, reading or measurement, and logging one of those changes no assay.
- **A report says what the search found.** Its shares total exactly 100%, and each is within 0.01 of the percentage that was found. The 16 largest sources that were found to have at least 0.0995% are named, and the rest are `small`. Each grade is the weighted mean of the known grades that were found, to the nearest 0.001. The percentage that has a grade is to the nearest 0.01.
- **Checkpoints don't change an answer.** A search or a balance gives what it would with no checkpoints and no time skipped, even after a late entry or a correction. No origin or grade makes a difference to a checkpoint, and the log reports no change for a correction that moves no ore.
- **The log keeps what it confirms.** An entry or an assay only gets `OK` once it's saved, and saving it changes no other. The log takes it unless it's `stale` or a `conflict`, and gives a stale one the revision that stands. Nothing is removed, replaced without a later revision, or logged twice.
- **A repeat takes no second place.** No request is on the waiting list twice, and the list never refuses a repeat. No new request gets in once 256 are waiting.
- **No request is carried out until its token has passed.**

Where those proofs stop:
- **That the shares are the true ones is only tested,** against a plain model that runs forward. A step of a search covers one unit for one second, and the rules for steps aren't proved of a whole route. So it's only tested that ore isn't found *late*, that unknown ore isn't found early, and that a shortfall never turns up downstream.
- **What a search finds isn't exact.** Its steps round, so it's only tested that a source which really has 0.1% is named, and that one with under 0.099% isn't. Gold in the millionth that isn't followed is left out of the grade. After a day, that includes what's in any unit with at most a billionth of the sample.
- **That an answer uses the log as it stands is only tested.** The proofs suppose that a search or a balance is given the right entries and is told of each late one that moves ore, and that its report is given the assayed grades. src/desk.stet does that, from one version of the log. It's tested with generated corrections, and with entries that arrive during a search.
- That a grade never decides a tie between shares, or which way one is rounded, is only tested.
- Reading a request or the plant's file, refusing a time as `early` or `future`, printing an answer and sending it to the right station are only tested.
- That a repeat's answer reflects all that was confirmed before it was sent is only tested.
- Nothing is proved about how long an answer takes, or that there is one. Tests count the seconds that a search replays, and slow/year.py times a year of a large plant. That a search or a balance never panics is only tested, on generated plants with the smallest and largest amounts. So is that every station hears when a search runs out of memory.
- Stet's libraries are trusted to save the log and to check a token. That a confirmed entry survives crashes and disk faults is only tested.

Also checked as the server runs: the parts that a search found add up to the whole sample, a search that skips time has each unit's stock right, entries are replayed in order of time, and no change removes an entry or replaces it without a later revision.
