// Turns a search's findings into the shares and the grade that a station is told.
import ./amounts { Grade, Hundredths, Name, Thousandths }
import ./dye { Parts, whole }
import ./trail { Credit, Findings }

const max_named = 16                  // That many lines always fit in one datagram.
const smallest_named = whole / 1_000  // 0.1%

pub type Grouping = by_load | by_origin

type Source =
  | load(ticket: Name, origin: Name, grade: Grade?)
  | origin(name: Name, grade: Grade?)
  | small(count: Size)
  | opening_stock
  | unlogged

data Amount { source: Source, parts: Parts }
data Share { source: Source, percent: Hundredths }

// `graded` is the percentage of the sample that the grade is known for.
pub type Report { shares: List<Share>, grade: Grade?, graded: Hundredths }
  claim @shares.sum(share => share.percent.units) == 100_00
  claim every share in @shares { share.percent >= 0 }

pub fn Report.new(findings: Findings, grouping: Grouping) -> Report {
  // Every load that was found counts toward the grade, however small its share.
  claim result.grade == expected_grade(findings.credits)

  known = match grouping {
    :by_load => findings.credits.map(credit => amount_of_load(credit))
    :by_origin => amounts_by_origin(findings.credits)
  }

  unknown = [
    Amount { source: :opening_stock, parts: findings.opening },
    Amount { source: :unlogged, parts: findings.unlogged },
  ]
  graded = Hundredths(100).mul_div(graded_parts(findings.credits), whole, :half_up)
    else panic("no more than the whole sample is graded")
  Report {
    shares: apportion(group_small(known, findings.faint) + unknown),
    grade: expected_grade(findings.credits),
    graded,
  }
}

// ## Shares

fn amount_of_load(credit: Credit) -> Amount {
  Amount {
    source: :load(credit.load.ticket, credit.load.origin, credit.load.grade),
    parts: credit.parts,
  }
}

fn amounts_by_origin(credits: [Credit]) -> List<Amount> {
  credits.group_by(credit => credit.load.origin).map((origin, loads) => Amount {
    source: :origin(origin, expected_grade(loads)),
    parts: loads.sum(credit => credit.parts),
  })
}

// Returns the largest sources in order, and then one group for all the rest.
fn group_small(known: [Amount], faint: Parts) -> List<Amount> {
  claim result.sum(amount => amount.parts) == known.sum(amount => amount.parts) + faint
  claim result.size <= max_named + 1

  var named = known.sorted_by(amount => -amount.parts)
  small = named.split_off(min(named.count(amount => amount.parts >= smallest_named), max_named))
  named + [Amount { source: :small(small.size), parts: small.sum(amount => amount.parts) + faint }]
}

// Rounds to hundredths of a percent, by the largest remainders.
fn apportion(amounts: [Amount]) -> List<Share> {
  spec total = amounts.sum(amount => amount.parts)

  claim result.size == amounts.size
  claim result.sum(share => share.percent.units) == 100_00
  claim every share in result { share.percent >= 0 }

  // To make up the total, nobody gains or loses as much as 0.01%.
  claim every i, share in result {
    share.source == amounts[i].source
      and (share.percent.units - 1) * total < amounts[i].parts * 100_00
      and amounts[i].parts * 100_00 < (share.percent.units + 1) * total
  }

  percents = Hundredths(100).split_by_weights(amounts.map(amount => Int(amount.parts)))
    else panic("the amounts make up a whole sample")
  List.filled_by(amounts.size, i => Share { source: amounts[i].source, percent: percents[i] })
}

// ## The grade

fn graded_parts(credits: [Credit]) -> Parts {
  credits.sum(credit => if credit.load.grade is none { 0 } else { credit.parts })
}

spec fn assayed_parts(credits: [Credit]) -> Int {
  credits.sum(credit => if credit.load.grade is not none { credit.parts } else { 0 })
}

spec fn gold_in(credits: [Credit]) -> Int {
  credits.sum(credit => if credit.load.grade is some(grade) {
    credit.parts * grade.units
  } else {
    0
  })
}

// The mean of the grades that are known, weighted by share.
fn expected_grade(credits: [Credit]) -> Grade? {
  // Ore with no grade is left out, and the mean is off by at most half of the last place.
  claim (result is none) == (assayed_parts(credits) == 0)
  claim if result is some(mean) {
    2 * (mean.units * assayed_parts(credits) - gold_in(credits)).abs() <= assayed_parts(credits)
  }

  var gold: i128 = 0, parts: i128 = 0
  for credit in credits {
    grade = credit.load.grade else continue
    gold += i128(credit.parts) * grade.units
    parts += credit.parts
  }

  if parts == 0 { return none }
  Grade(Thousandths.units(Int((2 * gold + parts) / (2 * parts))))
}

// ## Text

// Has a line for the grade, and one for each share that isn't 0.00%.
pub fn Report.text(self) -> Text {
  var text = "grade {grade_text(@grade)} g/t for {@graded}%"
  for share in @shares {
    if share.percent > 0 { text.add("\n{share.percent}% {share.source.label()}") }
  }

  text
}

fn Source.label(self) -> Text {
  match self {
    :load(ticket, origin, grade) => "load {ticket} {origin} {grade_text(grade)}"
    :origin(name, grade) => "origin {name} {grade_text(grade)}"
    :small(count) => "small {count}"
    :opening_stock => "unknown opening-stock"
    :unlogged => "unknown unlogged"
  }
}

fn grade_text(grade: Grade?) -> Text {
  if grade is some(known) { "{known}" } else { "?" }
}
