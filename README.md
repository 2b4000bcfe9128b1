# Whose Ore Is This

When gold recovery drops, a metallurgist needs to know which ore was passing through the plant. This UDP server keeps a log of truckloads, belt speeds, flow rates, measured stocks and assays. Given a sample's place and time, it says which truckloads the sample probably came from, and what grade to expect.

## Log a shift and trace a sample
Build the server, and start it with the example plant:

    stet build
    TOKENS=lab:change-me-0123456789 tmp/main --listen 127.0.0.1:7070 --plant example/plant.json --data data

In another bash, tip two trucks into the bin `rom`, start the belt and its feed, and ask about the mill:

    exec 3<>/dev/udp/127.0.0.1/7070
    ask() { echo "change-me-0123456789 q1 $*" >&3; timeout 5 dd bs=1400 count=1 status=none <&3; }
    ask LOAD T1 rom 2027-01-01T06:00:00Z 90 2.4 north-pit
    ask LOAD T2 rom 2027-01-01T06:20:00Z 110 0.8 stockpile
    ask SPEED cv1 2027-01-01T06:00:00Z 2
    ask FLOW rom cv1 2027-01-01T06:00:00Z 200
    ask TRACE mill 2027-01-01T07:10:00Z

Each entry gets `q1 OK`, and the trace gets this:

    q1 OK
    grade 1.399 g/t for 95.77%
    59.93% load T2 stockpile 0.800
    35.84% load T1 north-pit 2.400
    4.23% unknown opening-stock

So most of the sample is from truck T2. The grade is known for 95.77% of it, since the rest was there before the log began.

## The plant
A plant is a JSON file like example/plant.json. Its log begins at `start`, and it has up to 100 `units`, with up to 200 links that may split, join and loop back.

| `kind` | What it does | Fields besides `name` | A sample is |
|-|-|-|-|
| `belt` | Delays ore | `meters`, `to` | The ore at its head, or `@meters` from its tail |
| `bin` | Empties in order | `opening_tons`, `metered_to`, `overflow`, all optional | The ore at its outlet |
| `tank` | Mixes evenly | The same as a bin's | Its contents |
| `exit` | Takes ore away | None | What arrived in the last second |

Each unit in `metered_to` gets a logged flow. An `overflow` sends whatever that leaves above `above_tons` to the unit `to`.

## The protocol
A request is one datagram of up to 1,024 bytes: `TOKEN TAG COMMAND ARGUMENTS`. TOKENS lists the tokens, as `name:token` pairs between commas. You choose the tag, and the reply begins with it. A datagram that's longer, or lacks a valid token and tag, gets no reply.

| Command | Meaning |
|-|-|
| `LOAD ticket place time tons grade origin [revision]` | A truck tipped its load. The grade is in grams per ton, or `?` |
| `ASSAY ticket grade [revision]` | This is the lab's grade for a load. `?` withdraws it |
| `SPEED belt time meters-a-second [revision]` | A belt has this speed from then on. 0 stops it |
| `FLOW from to time tons-an-hour [revision]` | A meter has this flow from then on |
| `STOCK place time tons margin [revision]` | A bin or a tank held this much, give or take the margin |
| `TRACE place[@meters] time` | Which truckloads is this sample from? |
| `ORIGINS place[@meters] time` | Which origins is it from? |
| `BALANCE place from to` | What came into this bin or tank, and what left? |

Tags and names have 1 to 24 letters, digits, `-`, `_` or `.`. Times are RFC 3339, in whole seconds, and all tons are dry. Loads (up to 10,000), stocks and margins (100,000,000) and grades (1,000,000) have up to three decimal places. Speeds (100), flows (100,000) and meters (100,000) have up to two.

### Entries
An entry gets `OK` once it's on disk, and may come late or out of order. To correct one, send it with a higher revision. The first is 0. To cancel a load, correct its weight to 0. A load or an assay is known by its ticket, and any other entry by its belt, meter or place and its time.

An assay replaces its load's grade in every sample until it's withdrawn. It has its own revisions, may arrive before the load, and **still stands if the load is corrected.**

A `STOCK` entry moves a stock that's outside its margin to the nearer end. Ore that it removes is a *shortfall*, and ore that it adds is a *surplus*, which has no grade. In a bin both are at the outlet, and in a tank they're spread evenly. A measurement only affects samples after its second, and a large enough margin cancels it.

### Samples
A reply has at most 1,400 bytes. It gives the expected grade and how much of the sample has a known grade, and then these shares, which total exactly 100.00%:

| Share | Meaning |
|-|-|
| `load TICKET ORIGIN GRADE`, `origin NAME GRADE` | One of the 16 largest sources, always named at 0.1% and never under 0.099% |
| `small COUNT` | All other known sources |
| `unknown opening-stock` | Ore from before the log began |
| `unknown unlogged` | Ore that was sampled or metered where the log has none |
| `unknown surplus` | Ore that a measurement added |

### Balances
A balance runs from the start of second `from` to the start of second `to`. It has seven lines such as `shortfall 50.000`, each rounded by itself, halves up.

| Word | Tons |
|-|-|
| `opening` | The stock at `from`, after any measurement in that second |
| `in` | From trucks and other units |
| `surplus` | Added by measurements |
| `unlogged` | Metered out of an empty unit |
| `out` | All that its meters and overflow carried, including `unlogged` |
| `shortfall` | Removed by measurements |
| `closing` | The stock at `to`, after any measurement in that second |

### Refusals and repeats
A refusal is `ERR`, a word and a sentence, such as `ERR stale revision 3 is already logged`.

| Word | Meaning |
|-|-|
| `command`, `usage`, `value`, `place` | That part is wrong. A backward period is a bad `value` |
| `early`, `future` | The time is before `start`, or over five minutes ahead |
| `conflict`, `stale` | That revision has other values, or a later one is logged |
| `plant` | The plant's file no longer fits the log |
| `busy`, `down` | Try again later |

Every request is safe to repeat, so send it until it's answered. Entries don't wait for questions, but questions are answered one at a time. A new one is `busy` if 256 are waiting, or 512 are waiting or being answered. A repeat, which is the same question and tag from the same address and port, is never `busy`. It shares the first one's reply, unless work on that has begun, in which case it gets a fresh reply too.

## Limits
- **Flows are believed.** If a meter runs on after its bin is dry, `unlogged` ore goes downstream.
- **Readings never expire,** and nothing warns of a silent gauge.
- **A reading can be corrected, but not withdrawn.** One with the wrong time has to be kept equal to its neighbor.
- **A full bin spills its oldest ore,** and not the load that was just tipped.
- **A grade may rest on very little,** as in `grade 90.000 g/t for 0.00%`. An origin's line doesn't say how much of it has a known grade.
- **Up to a millionth of a sample isn't followed,** and its gold is left out of the grade.
- **A mistyped ticket isn't noticed.** Its assay gets `OK`, and counts for any load that ever has that ticket.
- **An origin can't have a space.** `pit 3` is logged as `pit` at revision 3, so write `pit-3`.
- **Tokens are unencrypted,** and each may both log and ask, so keep the server on the plant's network.
- **A rebuild makes earlier samples untraceable.** Removing a unit or a meter that has entries gives `ERR plant` from the first of them on, and moving `start` forward gives `ERR early`.
- **The first answer after a restart can take minutes,** since it replays the log from `start`, even where that's empty. A year of the example plant took 2.3 s, and later traces 30 ms. The largest plant takes about 0.4 s for each day.
- **A late or corrected entry that moves ore slows the next question,** which replays from that entry on. Correcting an origin or a grade doesn't. After a search runs out of memory, the replay is from `start`.
- **A sample with many old deliveries is slow,** since each six hours in which some of it arrived is replayed. With 100 units, a truck from every day of a year took 20 s.
- **A long balance is slow.** 200 days of the largest plant took 32 s.
- **Memory can run out,** and questions then get `ERR down`. A 5 km belt that crept at 0.01 for a month took 1.4 GB. A search takes about 7 MB for each gauge that reports every second, and took 580 MB for a sample of a million loads.
- **A unit can't hold over 25 trillion tons.** Beyond that, questions get `ERR down` until its measurements are corrected.

## What's proved and what's tested
A *search* follows a sample back to its trucks, and a *report* turns what it found into shares and a grade. A *checkpoint* is the plant's state, kept every six hours so that a question can start there. These are proved for every plant and log:

- **No load is found early.** Each one found is in the log, and had a route to the sample in time.
- **A stopped belt holds its load.** A moving one drops ore once it has gone the belt's length, to within a second's travel.
- **The plant follows its log.** A meter carries its logged rate, and a stock changes only by what arrives, what leaves and what's measured.
- **A search loses none of the sample,** and leaves at most a millionth unfollowed.
- **Bins keep their order, and tanks mix,** in each one-second step of a search. No step credits a surplus to a truck, or finds the sample in a shortfall.
- **A balance is what the log gives.** It adds up before rounding, and the next period opens with its closing.
- **An assay changes only its load's grade** in what a search found.
- **A report says what the search found.** Its shares total 100%, each within 0.01, it names the largest sources, and its grades are weighted means of the known ones.
- **Checkpoints don't change an answer,** even after a late entry or a correction.
- **An entry gets `OK` only once it's saved.** None is removed, logged twice or replaced without a later revision.
- **A repeat takes no second place** in the line, and the line never refuses it.
- **No request is carried out until its token has passed.**

These are only tested:

- The shares are the true ones, as a plain model gives them. So ore isn't found late, unknown ore isn't found early, and a shortfall never turns up downstream.
- A source that really has 0.1% is named, despite a search's rounding, and one under 0.099% isn't. A grade never decides a tie between shares.
- An answer, even to a repeat, uses the log as it stands. The proofs suppose that they're given the right entries and assays, and are told of late ones.
- Requests and the plant's file are read correctly, times are checked, and each reply is printed correctly and reaches its station.
- A search or a balance ends in good time and doesn't panic, and every station hears if one runs out of memory.
- A confirmed entry survives crashes and disk faults. Stet's libraries are trusted to save the log and to check tokens.

The server also checks as it runs that entries are replayed in order, and that a search which skips time has each stock right.

`stet prove` runs the proofs, and `stet test --scripts` the tests. slow/year.py times a year of a large plant.

## A map of src/
| Job | Files |
|-|-|
| Take requests | serve, protocol, waitlist |
| Keep the log | entries, logbook |
| Run the plant forward | layout, plant, belt, balance |
| Record what moved, and what stayed | film, stay |
| Follow a sample backward | trail, undo, sweep, skip, dye, blend |
| Answer from checkpoints | desk, tracer, report |
| Define what claims refer to | past, plain, route, proofs/ |
| Test the whole server | main.tests, scenes/ |
