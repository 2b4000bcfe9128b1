# Whose Ore Is This

A UDP server that traces a sample taken anywhere in a processing plant back to the truckloads of ore that it probably came from. Loggers send it deliveries, belt speeds and flow rates. A sampling station sends a place and a time, and gets each source's share of the sample and the expected grade.

## Try it

    stet build
    TOKENS=lab:change-me-0123456789 tmp/main --listen 127.0.0.1:7070 --plant example/plant.json --data data

Then, in another bash:

    exec 3<>/dev/udp/127.0.0.1/7070
    ask() { echo "change-me-0123456789 q1 $*" >&3; timeout 5 dd bs=1400 count=1 status=none <&3; }
    ask LOAD T1 rom 2027-01-01T06:00:00Z 90 2.4 north-pit
    ask LOAD T2 rom 2027-01-01T06:20:00Z 110 0.8 stockpile
    ask SPEED cv1 2027-01-01T06:00:00Z 2
    ask FLOW rom cv1 2027-01-01T06:00:00Z 200
    ask TRACE mill 2027-01-01T07:10:00Z

The last reply is:

    q1 OK
    grade 1.399 g/t for 95.77%
    59.93% load T2 stockpile 0.800
    35.84% load T1 north-pit 2.400
    4.23% unknown opening-stock

## The plant
The plant's file is JSON, like example/plant.json. `start` is when the log begins, and `units` lists up to 100 units, with up to 200 links between them. Streams may split, join and loop back.

| `kind` | What it does | Fields besides `name` | A sample is |
|-|-|-|-|
| `belt` | Delays ore, by its logged speed | `meters`, `to` | The ore at its head, or at `@meters` from its tail |
| `bin` | Empties in the order that it was filled | `opening_tons`, `metered_to`, `overflow`, all optional | The ore at its outlet |
| `tank` | Mixes evenly, as a mill or a leach tank does | The same as a bin's | Its contents |
| `exit` | Is where ore leaves the plant | None | What arrived in the last second |

Each unit in `metered_to` gets a logged flow. An `overflow` gets whatever that leaves above `above_tons`, so a train of tanks needs no meters.

## The protocol
A request is one datagram of up to 1,024 bytes, with the words `TOKEN TAG COMMAND ARGUMENTS`. The token is one from TOKENS, which holds `name:token` pairs with commas between them. The tag is yours to choose, and the reply begins with it. A datagram without a valid token and tag gets no reply. Every request is safe to repeat, so send it again until it's answered.

| Command | Meaning |
|-|-|
| `LOAD ticket place time tons grade origin [revision]` | A truck tipped its load. The grade is in grams per ton, or `?` until it's assayed |
| `SPEED belt time meters-a-second [revision]` | A belt's speed from then on. 0 stops it |
| `FLOW from to time tons-an-hour [revision]` | A meter's flow of dry ore from then on |
| `TRACE place[@meters] time` | Which truckloads is this sample from? |
| `ORIGINS place[@meters] time` | The same, added up by origin |

- Tags and names have 1 to 24 letters, digits, `-`, `_` or `.`. Times are RFC 3339, in whole seconds.
- Tons (up to 10,000) and grades (1,000,000) have up to three decimal places. Speeds (100), flows (100,000) and meters (100,000) have up to two.
- An entry gets `OK` once it's on disk. Entries may come late and in any order.
- To correct an entry, send it with a higher revision. The first is 0. A load is known by its ticket, and a reading by its belt or meter and its time.

A sample's reply is at most 1,400 bytes. After `OK` comes the expected grade, with the percentage of the sample whose grade is known. Then come the shares, which total exactly 100.00%:

| After the percentage | Meaning |
|-|-|
| `load TICKET ORIGIN GRADE`, `origin NAME GRADE` | One of the 16 largest sources, with at least 0.1% |
| `small COUNT` | All the other known sources |
| `unknown opening-stock` | Ore that was in the plant before the log began |
| `unknown unlogged` | Ore that was sampled or metered where the log has none |

A refusal is `ERR`, a word and a sentence. After `busy` or `down`, try again later. The other words are `command`, `usage`, `value`, `place`, `early` (before the start), `future` (over five minutes ahead), `conflict` (that revision has other values), `stale` (a later one is logged) and `plant` (the plant's file no longer fits the log).

## How it works
src/plant.stet runs the log forward a second at a time, to find how much ore moved where. src/trail.stet then follows the sample backward through those movements. src/tracer.stet keeps a checkpoint for every six hours, so that a search replays only the time that the sample's ore spent in the plant.

With a year of readings each minute (1.6 million entries), the example plant took 30 ms to trace a sample from its tails, in under 70 MB. The first trace after a restart replays the whole log, which took 2.3 s. The largest plant takes about 0.4 s for each day that it replays. Samples are traced one at a time, and loggers are answered meanwhile. Checkpoints stay in memory, and grow by about 35 KB a year for each second that ore spends on belts.

## What's proved and what's tested
Proved:
- A report's shares total exactly 100%, and none is negative. Grouping the small sources loses nothing, and rounding moves no share by as much as 0.01%.
- The grade is the weighted mean of the known grades among the loads that were found, to the nearest 0.001.
- A belt that doesn't move gives up nothing, and nothing on it shifts. A belt that moves loses no ore and makes none. No part of one second's feed falls off, or is found at a position, before its front edge has been carried that far.
- Following a sample back through one unit loses none of it, and makes none.
- The rule for revisions: only a later one replaces an entry, and only an exact repeat is confirmed without being saved.

Checked on every trace: the parts of the sample that were found add up to the whole.

The rest is only tested. That includes the whole plant's behavior: that ore arrives neither early nor late, that bins keep their order and that tanks mix. Those are compared with a plain model that runs forward. It also includes adding up by origin, printing the report, noticing late entries, and keeping confirmed entries through crashes and disk faults.
