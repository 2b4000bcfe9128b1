// Turns a search's findings into the shares and the grade that a station is told.
import ./amounts { Grade, Hundredths, Name, Thousandths }
import ./blend { Credit }
import ./dye { Parts, whole }
import ./findings { Findings }

const max_named = 16  // That many lines always fit in one datagram.

// A source with 0.1% has to be named, and one with under 0.099% mustn't be. A search rounds, and
// leaves up to a millionth unfollowed, so the line is drawn halfway between them.
const smallest_named = whole / 1_000_000 * 995

// After the named sources, a report has one share each for small, opening stock, unlogged and
// surplus.
const group_count = 4

pub type Grouping = by_load | by_origin

type Source =
  | load(ticket: Name, origin: Name, grade: Grade?)
  | origin(name: Name, grade: Grade?)
  | small(count: Size)
  | opening_stock
  | unlogged
  | surplus

data Amount { source: Source, parts: Parts }
data Share { source: Source, percent: Hundredths }

// `graded` is the percentage of the sample that the grade is known for.
pub type Report { shares: List<Share>, grade: Grade?, graded: Hundredths }
  claim @shares.sum(share => share.percent.units) == 100_00
  claim every share in @shares { share.percent >= 0 }

// Whether a percentage is within 0.01 of the true share of some parts.
spec fn stands_for(percent: Hundredths, parts: Int) -> Bool {
  (percent.units - 1) * whole < parts * 100_00 < (percent.units + 1) * whole
}

// Whether an amount is just what the search found for the load or the origin that it names, and has
// that ore's grade.
spec fn was_found(amount: Amount, credits: [Credit]) -> Bool {
  match amount.source {
    :load(ticket, origin, grade) => any credit in credits {
      credit.load.ticket == ticket
        and credit.load.origin == origin
        and credit.load.grade == grade
        and credit.parts == amount.parts
    }
    :origin(name, grade) => {
      loads = credits.filter(credit => credit.load.origin == name)
      amount.parts == loads.sum(credit => credit.parts) and is_mean_grade(grade, loads)
    }
    :small(_) | :opening_stock | :unlogged | :surplus => false
  }
}

// Whether a source was found to have at least 0.0995%. The claims use this and not
// `smallest_named`, since they check that.
spec fn is_large_enough(amount: Amount) -> Bool { amount.parts * 1_000_000 >= 995 * whole }

// A source is named if it's large enough, and is one of the 16 largest.
spec fn count_named(known: [Amount]) -> Int {
  min(known.count(amount => is_large_enough(amount)), 16)
}

proof fn the_largest_are_counted(ranked: [Amount]) {
  spec count = ranked.count(amount => is_large_enough(amount))

  require every j, amount in ranked {
    every i in 0..j { ranked[i].parts >= amount.parts }
  }

  claim every i, amount in ranked { (i < count) == is_large_enough(amount) }

  if ranked.size > 0 { the_largest_are_counted(ranked[..ranked.size - 1]) }
}

pub fn Report.new(findings: Findings, grouping: Grouping) -> Report {
  spec ranked = largest_first(known_amounts(findings.credits, grouping))
  spec named = result.shares.size - group_count

  claim named == count_named(ranked)

  // The largest sources are named. None is given another's ore, or any that's unknown.
  claim every i in 0..named {
    was_found(ranked[i], findings.credits)
      and result.shares[i].source == ranked[i].source
      and stands_for(result.shares[i].percent, ranked[i].parts)
  }

  // None of the 16 largest is small if it could have 0.1%, with all that a search may leave
  // unfollowed. None is named if it has under 0.099%.
  claim every i in named..min(ranked.size, 16) {
    (ranked[i].parts + whole / 1_000_000) * 1_000 < whole
  }

  claim every i in 0..named { ranked[i].parts * 100_000 >= 99 * whole }

  // The rest are one group, and the unknown ore has its own labels.
  claim result.shares[named].source is :small(count) and count == ranked.size - named
  claim stands_for(
    result.shares[named].percent,
    ranked[named..].sum(amount => amount.parts) + findings.unfollowed,
  )
  claim result.shares[named + 1].source is :opening_stock
    and stands_for(result.shares[named + 1].percent, findings.opening)
  claim result.shares[named + 2].source is :unlogged
    and stands_for(result.shares[named + 2].percent, findings.unlogged)
  claim result.shares[named + 3].source is :surplus
    and stands_for(result.shares[named + 3].percent, findings.surplus)

  // Every load that was found counts toward the grade, however small its share. The percentage that
  // has a grade is to the nearest 0.01.
  claim is_mean_grade(result.grade, findings.credits)
  claim 2 * (result.graded.units * whole - parts_with_known_grade(findings.credits) * 100_00).abs()
    <= whole

  known = known_amounts(findings.credits, grouping)
  unknown = [
    Amount { source: :opening_stock, parts: findings.opening },
    Amount { source: :unlogged, parts: findings.unlogged },
    Amount { source: :surplus, parts: findings.surplus },
  ]
  listed = group_small(largest_first(known), findings.unfollowed) + unknown
  prove listed.sum(amount => amount.parts) == whole
  shares = apportion(listed)
  prove every i, share in shares { stands_for(share.percent, listed[i].parts) }
  proof the_largest_are_counted(ranked)
  graded = Hundredths(100).mul_div(graded_parts(findings.credits), whole, :half_up)
    else panic("no more than the whole sample is graded")
  Report { shares, grade: expected_grade(findings.credits), graded }
}

// ## Shares

fn known_amounts(credits: [Credit], grouping: Grouping) -> List<Amount> {
  claim result.sum(amount => amount.parts) == credits.sum(credit => credit.parts)
  claim every amount in result { was_found(amount, credits) }

  // Each load, or each origin, is listed once.
  claim if grouping is :by_load {
    result.size == credits.size and every i, credit in credits {
      result[i].source is :load(ticket, _, _) and ticket == credit.load.ticket
    }
  }

  claim if grouping is :by_origin {
    every j, amount in result {
      amount.source is :origin(name, _)
        and every i in 0..j { result[i].source is :origin(other, _) and other != name }
    }
  }

  match grouping {
    :by_load => credits.map(credit => amount_of_load(credit))
    :by_origin => amounts_by_origin(credits)
  }
}

fn amount_of_load(credit: Credit) -> Amount {
  Amount {
    source: :load(credit.load.ticket, credit.load.origin, credit.load.grade),
    parts: credit.parts,
  }
}

fn amounts_by_origin(credits: [Credit]) -> List<Amount> {
  groups = credits.group_by(credit => credit.load.origin)
  proof sum_by_groups(credits, credit => credit.load.origin, groups, credit => credit.parts)
  groups.map((origin, loads) => Amount {
    source: :origin(origin, expected_grade(loads)),
    parts: loads.sum(credit => credit.parts),
  })
}

fn largest_first(known: [Amount]) -> List<Amount> {
  claim is_permutation(result, known)
  claim every j, amount in result {
    every i in 0..j { result[i].parts >= amount.parts }
  }

  known.sorted_by(amount => -amount.parts)
}

// Keeps the first few sources, and makes one group of all the rest.
fn group_small(ranked: [Amount], unfollowed: Parts) -> List<Amount> {
  spec kept = count_named(ranked)

  claim result.sum(amount => amount.parts) == ranked.sum(amount => amount.parts) + unfollowed
  claim result.size == kept + 1
  claim result[..kept] == ranked[..kept]
  claim result[kept].source is :small(rest) and rest == ranked.size - kept
  claim result[kept].parts == ranked[kept..].sum(amount => amount.parts) + unfollowed

  var named = copy ranked
  small = named.split_off(min(named.count(amount => amount.parts >= smallest_named), max_named))
  named
    + [Amount { source: :small(small.size), parts: small.sum(amount => amount.parts) + unfollowed }]
}

// Rounds to hundredths of a percent, by the largest remainders.
fn apportion(amounts: [Amount]) -> List<Share> {
  spec total = amounts.sum(amount => amount.parts)

  claim result.size == amounts.size
  claim result.sum(share => share.percent.units) == 100_00
  claim every share in result { share.percent >= 0 }

  // To make up the total, nobody gains or loses as much as 0.01%.
  claim every i, share in result {
    share.source == amounts[i].source
      and (share.percent.units - 1) * total < amounts[i].parts * 100_00
      and amounts[i].parts * 100_00 < (share.percent.units + 1) * total
  }

  percents = Hundredths(100).split_by_weights(amounts.map(amount => Int(amount.parts)))
    else panic("the amounts make up a whole sample")
  List.filled_by(amounts.size, i => Share { source: amounts[i].source, percent: percents[i] })
}

// ## The grade

fn graded_parts(credits: [Credit]) -> Parts {
  credits.sum(credit => if credit.load.grade is none { 0 } else { credit.parts })
}

// The claims have their own version of `graded_parts`, since they check that one.
spec fn parts_with_known_grade(credits: [Credit]) -> Int {
  credits.sum(credit => if credit.load.grade is not none { credit.parts } else { 0 })
}

spec fn gold_in(credits: [Credit]) -> Int {
  credits.sum(credit => if credit.load.grade is some(grade) {
    credit.parts * grade.units
  } else {
    0
  })
}

// Ore with no grade is left out, and the mean is off by at most half of the last place.
spec fn is_mean_grade(grade: Grade?, credits: [Credit]) -> Bool {
  known = parts_with_known_grade(credits)
  mean = grade else return known == 0
  known > 0 and 2 * (mean.units * known - gold_in(credits)).abs() <= known
}

// The mean of the grades that are known, weighted by share.
fn expected_grade(credits: [Credit]) -> Grade? {
  claim is_mean_grade(result, credits)

  var gold: i128 = 0, parts: i128 = 0
  for credit in credits {
    grade = credit.load.grade else continue
    gold += i128(credit.parts) * grade.units
    parts += credit.parts
  }

  if parts == 0 { return none }
  Grade(Thousandths.units(Int((2 * gold + parts) / (2 * parts))))
}

// ## Text

// Has a line for the grade, and one for each share that isn't 0.00%.
pub fn Report.text(self) -> Text {
  var text = "grade {grade_text(@grade)} g/t for {@graded}%"
  for share in @shares {
    if share.percent > 0 { text.add("\n{share.percent}% {share.source.label()}") }
  }

  text
}

fn Source.label(self) -> Text {
  match self {
    :load(ticket, origin, grade) => "load {ticket} {origin} {grade_text(grade)}"
    :origin(name, grade) => "origin {name} {grade_text(grade)}"
    :small(count) => "small {count}"
    :opening_stock => "unknown opening-stock"
    :unlogged => "unknown unlogged"
    :surplus => "unknown surplus"
  }
}

fn grade_text(grade: Grade?) -> Text {
  if grade is some(known) { "{known}" } else { "?" }
}
