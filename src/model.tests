// A slow, plain plant to test the tracer against. It shares none of the tracer's working: it runs
// only forward, and carries the make-up of every lump of ore along with it.
//
// The plant has each kind of unit and link, with a split, a join and a loop:
//
//     rom (bin)    -> feed (belt), and surge
//     feed         -> mill (tank), which overflows to surge
//     mill         -> back (belt) -> rom
//     surge (bin)  -> out, by a meter and by overflow
import ./amounts { Hundredths, Name, Rate, Speed, Stock, Thousandths, Tons }
import ./entries { Entry }
import ./helpers { Few, above, bin, conveyor, flow, layout_of, measured, speed, tank, tip }
import ./layout { Layout }

pub type Place = rom | feed | mill | back | surge | out

pub table Meter | from: Place | to: Place {
  rom_to_feed   | :rom        | :feed
  rom_to_surge  | :rom        | :surge
  mill_to_back  | :mill       | :back
  surge_to_out  | :surge      | :out
}

pub table Vessel | place: Place {
  rom            | :rom
  mill           | :mill
  surge          | :surge
}

pub type Several = Int where 0 <= it <= 8

// A truck brings, and a meter moves each second, that many sacks. A belt moves that many meters.
// A survey and its margin are in sacks too.
pub type Step =
  | truck(Place, Few)
  | meter(Meter, Few)
  | feed_speed(Few)
  | back_speed(Few)
  | survey(Vessel, sacks: Several, margin: Few)
  | wait(Few)

// A sack is 6 kg, so that it divides evenly over the meters that a belt moves in a second.
const sack_kilograms = 6.0
pub const belt_meters = 4

pub fn plan() -> Layout {
  layout_of([
    bin("rom", ["feed", "surge"], 0.012),
    conveyor("feed", belt_meters, "mill"),
    tank("mill", ["back"], 0.018, above(0.030, "surge")),
    conveyor("back", belt_meters, "rom"),
    bin("surge", ["out"], 0, above(0.024, "out")),
  ])
}

// The kilograms from each source.
type Lump = Map<Text, F64>

fn weight(lump: Lump) -> F64 { lump.values().sum() }

fn scaled(lump: Lump, factor: F64) -> Lump {
  Map.of_pairs(lump.map((source, kg) => (source, kg * factor)))
}

fn blend(lumps: [Lump]) -> Lump {
  var all = Lump()
  for lump in lumps {
    for source, kg in lump { all.get_or_insert(source, 0.0) += kg }
  }

  all
}

fn lump_of(source: Str, kg: F64) -> Lump { Map.of_pairs([(Text(source), kg)]) }

// Real amounts are whole kilograms, so anything much less is an error of rounding.
const dust = 1e-6

// Takes up to `kg` from the front of a line of lumps.
fn scoop(edit line: List<Lump>, kg: F64) -> List<Lump> {
  var taken = List<Lump>(), wanted = kg
  while wanted > dust and not line.is_empty() {
    lump = line.remove(0)
    if weight(lump) > wanted + dust {
      taken.push(scaled(lump, wanted / weight(lump)))
      line.insert(0, scaled(lump, 1.0 - wanted / weight(lump)))
      break
    }

    wanted -= weight(lump)
    taken.push(lump)
  }

  taken
}

// The least and the most kilograms that a place could hold.
data Survey { place: Place, least: F64, most: F64 }

// The kilograms that one second added to a place or took from it, and what it began with once any
// survey had corrected it.
data Turnover {
  surplus: F64 = 0.0,
  shortfall: F64 = 0.0,
  stock: F64 = 0.0,
  inflow: F64 = 0.0,
  unlogged: F64 = 0.0,
  outflow: F64 = 0.0,
}

pub type Model {
  pub readonly now: Int = 0,
  pub readonly log: List<Entry> = [],
  held: List<List<Lump>>,         // By place. For a belt, it's what lies at the tail.
  cells: List<List<List<Lump>>>,  // By place, what's on each meter of a belt, from the tail on.
  speeds: List<Int> = [0, 0, 0, 0, 0, 0],
  rates: List<Int> = [0, 0, 0, 0],
  landing: List<Lump>,
  surveys: List<Survey> = [],        // Those of this second.
  books: List<List<Turnover>> = [],  // By second, and then by place.
}

pub fn Model.new() -> Model {
  Model {
    held: [[lump_of("opening", 12.0)], [], [lump_of("opening", 18.0)], [], [], []],
    cells: List.filled(6, List.filled(belt_meters, List<Lump>())),
    landing: List.filled(6, Lump()),
  }
}

// Takes a step, and adds it to the log.
pub fn Model.apply(edit self, step: Step) {
  match step {
    :truck(place, sacks) => {
      ticket = Name("T{@log.size}")
      @log.push(tip(@now, ticket, Name(place.name), Tons(Thousandths.units(6 * sacks))))
      @land(place, lump_of(ticket, F64(sacks) * sack_kilograms))
    }
    :meter(meter, sacks) => {
      @log.push(
        flow(@now, Name(meter.from.name), Name(meter.to.name), Rate(Hundredths(21.6) * sacks))
      )
      @rates[Int(meter)] = sacks
    }
    :feed_speed(meters) => @set_speed(:feed, meters)
    :back_speed(meters) => @set_speed(:back, meters)
    :survey(vessel, sacks, margin) => {
      // The log has one measurement for a place and a second, so another is a correction of it.
      @log.retain(entry => {
        not (entry.at == @now and entry.event is :stock(place, _) and place == vessel.name)
      })

      @surveys.retain(survey => survey.place != vessel.place)
      @log.push(measured(@now, Name(vessel.name), tons_in(sacks), tons_in(margin)))
      @surveys.push(Survey {
        place: vessel.place,
        least: F64(sacks - margin) * sack_kilograms,
        most: F64(sacks + margin) * sack_kilograms,
      })
    }
    :wait(seconds) => for _ in 0..seconds { @tick() }
  }
}

fn tons_in(sacks: Several) -> Stock { Stock(Thousandths.units(6 * sacks)) }

fn Model.set_speed(edit self, belt: Place, meters: Few) {
  @log.push(speed(@now, Name(belt.name), Speed(Hundredths(meters))))
  @speeds[Int(belt)] = meters
}

fn Model.land(edit self, place: Place, lump: Lump) {
  @landing[Int(place)] = blend([@landing[Int(place)], lump])
}

fn Model.tick(edit self) {
  @books.push(List.filled(6, Turnover {}))
  for survey in replace(edit @surveys, []) { @correct(survey) }
  for place, line in @held { @books[@now][place].stock = weight(blend(line)) }

  @move_belt(:feed, :mill)
  @move_belt(:back, :rom)
  @drain(:rom, none)
  @drain(:mill, (30.0, :surge))
  @drain(:surge, (24.0, :out))
  @held[Int(Place.out)].clear()

  for place in Place.all {
    lump = replace(edit @landing[Int(place)], Lump())
    @books[@now][Int(place)].inflow = weight(lump)
    if weight(lump) > dust { @held[Int(place)].push(lump) }
  }

  if not @held[Int(Place.mill)].is_empty() {
    @held[Int(Place.mill)] = [blend(@held[Int(Place.mill)])]
  }

  @now += 1
}

fn Model.correct(edit self, survey: Survey) {
  edit line = @held[Int(survey.place)]
  stock = weight(blend(line))
  @books[@now][Int(survey.place)].shortfall = max(stock - survey.most, 0.0)
  @books[@now][Int(survey.place)].surplus = max(survey.least - stock, 0.0)
  if stock > survey.most { _ = scoop(edit line, stock - survey.most) }
  if stock < survey.least - dust {
    line.insert(0, lump_of("surplus", survey.least - stock))
    if survey.place is :mill { line = [blend(line)] }
  }
}

fn Model.move_belt(edit self, belt: Place, to: Place) {
  meters = @speeds[Int(belt)]
  pile = weight(blend(@held[Int(belt)]))
  for _ in 0..meters {
    @cells[Int(belt)].insert(0, scoop(edit @held[Int(belt)], pile / F64(meters)))
    fallen = @cells[Int(belt)].remove(belt_meters)
    @land(to, blend(fallen))
  }
}

fn Model.drain(edit self, place: Place, overflow: (F64, Place)?) {
  var outlets = Meter.all
    .filter(meter => meter.from == place)
    .map(meter => (meter.to, F64(@rates[Int(meter)]) * sack_kilograms))
  if overflow is some((level, to)) {
    excess = weight(blend(@held[Int(place)])) - outlets.sum(outlet => outlet.1) - level
    if excess > dust { outlets.push((to, excess)) }
  }

  total = outlets.sum(outlet => outlet.1)
  if total == 0.0 { return }

  var ore = blend(scoop(edit @held[Int(place)], total))
  @books[@now][Int(place)].outflow = total
  @books[@now][Int(place)].unlogged = total - weight(ore)
  if total - weight(ore) > dust { ore = blend([ore, lump_of("unlogged", total - weight(ore))]) }
  for (to, kg) in outlets { @land(to, scaled(ore, kg / total)) }
}

// Returns each source's fraction of a sample. `meters` only matters on a belt.
pub fn Model.sample(self, place: Place, meters: Int) -> Map<Text, F64> {
  line = if place is :feed | :back and meters > 0 {
    @cells[Int(place)][meters - 1]
  } else {
    @held[Int(place)]
  }

  lump = line.first() else return lump_of("unlogged", 1.0)
  scaled(lump, 1.0 / weight(lump))
}

// Returns a balance's seven figures, in kilograms. The second `to` has to have passed.
pub fn Model.balance(self, place: Place, from: Int, to: Int) -> [F64; 7] {
  seconds = @books[from..to + 1].map(places => places[Int(place)])
  (moved, surveyed) = (seconds[..to - from], seconds[1..])
  [
    seconds[0].stock,
    moved.sum(second => second.inflow),
    surveyed.sum(second => second.surplus),
    moved.sum(second => second.unlogged),
    moved.sum(second => second.outflow),
    surveyed.sum(second => second.shortfall),
    seconds[to - from].stock,
  ]
}
