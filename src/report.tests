import ./entries { Load }

const percent = whole / 100

fn credit(ticket: Str, parts: Parts, grade: Grade? = 2, origin: Name = "pit") -> Credit {
  Credit { load: Load { ticket: Name(ticket), place: "rom", tons: 90, grade, origin }, parts }
}

// Whatever the credits, `opening` and `surplus` leave over is unlogged.
fn lines(
  credits: [Credit],
  grouping: Grouping = :by_load,
  opening: Parts = 0,
  surplus: Parts = 0,
) -> List<Text> {
  unlogged = whole - opening - surplus - credits.sum(each => each.parts)
  Report(Findings { credits, opening, unlogged, surplus, unfollowed: 0 }, grouping)
    .text()
    .lines()
    .map(line => Text(line))
}

test "thirds total exactly one hundred" {
  expect lines(["A", "B", "C"].map(ticket => credit(ticket, whole / 3))) == [
    "grade 2.000 g/t for 100.00%",
    "33.34% load A pit 2.000",
    "33.33% load B pit 2.000",
    "33.33% load C pit 2.000",
  ]
}

test "unknown ore is labeled, and doesn't count as barren" {
  credits = [
    credit("A", 10 * percent, 5),
    credit("B", 30 * percent, 1),
    credit("C", 20 * percent, none),
  ]
  expect lines(credits, opening: 25 * percent) == [
    "grade 2.000 g/t for 40.00%",
    "30.00% load B pit 1.000",
    "20.00% load C pit ?",
    "10.00% load A pit 5.000",
    "25.00% unknown opening-stock",
    "15.00% unknown unlogged",
  ]
  expect lines([]) == ["grade ? g/t for 0.00%", "100.00% unknown unlogged"]
}

test "a surplus is labeled like the other unknown ore, however small it is" {
  grouping = each(Grouping.all)
  expect lines([], grouping, opening: 60 * percent, surplus: percent / 100) == [
    "grade ? g/t for 0.00%",
    "60.00% unknown opening-stock",
    "39.99% unknown unlogged",
    "0.01% unknown surplus",
  ]
}

test "sources under 0.099% are grouped, and still count toward the grade" {
  least = 99 * percent / 1_000
  credits = [
    credit("A", whole - percent / 10 - 2 * least + 2, 1),
    credit("B", percent / 10, 1),
    credit("C", least - 1, 501),
    credit("D", least - 1, 501),
  ]
  expect lines(credits) == [
    "grade 1.990 g/t for 100.00%",
    "99.70% load A pit 1.000",
    "0.10% load B pit 1.000",
    "0.20% small 2",
  ]
}

test "only the 16 largest are named" {
  listed = lines(List.filled_by(20, i => credit("T{i}", 5 * percent)))
  expect listed.size == 18 and listed[17] == "20.00% small 4"
}

test "by origin, loads that are small alone add up" {
  credits = List.filled_by(
    1000,
    i => credit("T{i}", percent / 20, if i < 500 { 1 } else { 3 }, "north"),
  ) + [credit("S1", 20 * percent, 5, "south"), credit("S2", 10 * percent, none, "south")]
  expect lines(credits, :by_origin) == [
    "grade 2.857 g/t for 70.00%",
    "50.00% origin north 2.000",
    "30.00% origin south 5.000",
    "20.00% unknown unlogged",
  ]
}

test "the longest report leaves room in a datagram for its tag" {
  long = Name("n".repeat(amounts.max_name_size))
  credits = List.filled_by(
    10_000,
    i => credit(long, if i < 16 { 3 * percent } else { percent / 1000 }, 1_000_000, long),
  )
  expect lines(credits, opening: 15 * percent, surplus: 15 * percent).join("\n").size
    <= 1_400 - "{long} OK\n\n".size
}

test "the printed shares total one hundred" (weights: List<u16>, grouping: Grouping) {
  scale = whole / (weights.sum(weight => Int(weight)) + 1)
  credits =
    List.filled_by(weights.size, i => credit("T{i}", weights[i] * scale, 2, Name("P{i % 3}")))
  printed = lines(credits, grouping)[1..]
    .map(line => Hundredths.read(line.cut('%').0) else panic("no share"))
  expect printed.sum() == 100
}

test "the grade is never richer than the best load, or poorer than the worst" (
  loads: List<(u32, Grade?)>,
) {
  credits = loads.map(((parts, grade)) => credit("T", Int(parts) + 1, grade))
  grades = loads.filter_map(((_, grade)) => grade)
  mean = expected_grade(credits) else {
    expect grades.is_empty()
    return
  }

  expect grades.any(grade => grade <= mean) and grades.any(grade => grade >= mean)
}

type Weight = Int where 1 <= it <= 3

// Small weights make for ties, in the order of the lines and in who gets a spare 0.01%.
test "grades make no difference to the shares, or to which sources are named" (
  loads: [(Weight, Grade?); 20],
  grouping: Grouping,
) {
  scale = whole / loads.sum(each => each.0)
  reports = [false, true].map(is_graded => {
    credits = List.filled_by(loads.size, i => {
      credit(
        "T{i}",
        loads[i].0 * scale,
        if is_graded { loads[i].1 } else { none },
        Name("P{i % 18}"),
      )
    })

    lines(credits, grouping)[1..]
      .map(line => Text(if line.contains("small") { line[..] } else { line.cut_last(' ').0 }))
  })

  expect reports[0] == reports[1]
}
