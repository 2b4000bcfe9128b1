// What a station is told about a sample.
import tasks
import server/scenarios { checkpoint, power_loss, start }
import ../main {
  all_from, all_opening, all_unlogged, answer, ask, before_start, belt_plant, in_an_hour, log,
  mixing_plant, shift, surveyed_plant, with_plant,
}
import ../rejection

with scenarios

const example_plant: [u8] = embed "../../example/plant.json"

test "the example in README.md gets the reply that it shows" {
  with_plant(example_plant.utf8_lossy(), () => {
    log([
      "LOAD T1 rom 06:00:00 90 2.4 north-pit",
      "LOAD T2 rom 06:20:00 110 0.8 stockpile",
      "SPEED cv1 06:00:00 2",
      "FLOW rom cv1 06:00:00 200",
    ])
    expect ask("TRACE mill 07:10:00") == answer([
      "grade 1.399 g/t for 95.77%",
      "59.93% load T2 stockpile 0.800",
      "35.84% load T1 north-pit 2.400",
      "4.23% unknown opening-stock",
    ])
  })
}

test "a sample is traced to its loads or their origins" {
  with_plant(belt_plant, () => {
    log(shift)
    expect ask("TRACE cv1 01:00:59") == all_unlogged
    expect ask("TRACE cv1 01:01:01") == all_from("A north 1.000")
    expect ask("TRACE cv1 02:00:31") == all_from("A north 1.000")
    expect ask("TRACE cv1@60 02:00:31") == all_from("B south 3.000")

    // The mill holds 599 seconds' flow, and has had B for 600. So B is 1 - (598/599)^600 of it.
    expect ask("ORIGINS mill 02:11:01") == answer([
      "grade 2.267 g/t for 99.91%",
      "63.30% origin south 3.000",
      "36.61% origin north 1.000",
      "0.09% unknown opening-stock",
    ])
  })
}

test "a sample has to be from a real spot, and a time between the start and now" {
  with_plant(belt_plant, () => {
    expect ask("TRACE pit 01:00:00") == "ERR place the plant has no unit named pit"
    expect ask("TRACE mill@1 01:00:00") == "ERR place mill isn't a belt"
    expect ask("TRACE cv1@120.01 01:00:00") == "ERR place that's past the end of cv1"
    expect ask("TRACE cv1@120 01:00:00") == all_unlogged
    expect ask("TRACE cv1 {before_start}").starts_with("ERR early")
    expect ask("TRACE cv1 {in_an_hour}").starts_with("ERR future")
  })
}

test "a late entry or a correction changes later answers, and a restart doesn't" {
  with_plant(belt_plant, () => {
    log(shift)
    question = "TRACE cv1 08:00:00"
    expect ask(question) == all_from("B south 3.000")

    expect ask("SPEED cv1 01:30:00 0") == "OK"
    expect ask(question) == all_from("A north 1.000")

    expect ask("LOAD A rom 07:00:00 60 1 north 1") == "OK"
    expect ask(question) == all_from("B south 3.000")

    power_loss()
    start([])
    expect ask(question) == all_from("B south 3.000")
  })
}

test "a pile on a stopped belt moves off together" {
  with_plant(surveyed_plant, () => {
    // The bin is empty, so its meter brings the exit 0.1 t of unlogged ore each second.
    log([
      "FLOW rom out 00:01:00 360",
      "LOAD L cv 00:40:00 3 4 east",
      "LOAD M cv 00:40:05 1 8 west",
      "SPEED cv 00:42:00 1",
    ])
    expect ask("TRACE cv@0 00:42:00") == all_from("L east 4.000")
    expect ask("TRACE out 00:42:11") == answer([
      "grade 5.000 g/t for 97.56%",
      "73.17% load L east 4.000",
      "24.39% load M west 8.000",
      "2.44% unknown unlogged",
    ])
    for at in ["00:42:10", "00:42:12"] { expect ask("TRACE out {at}") == all_unlogged }
  })
}

// ## Small sources

test "a source with exactly 0.1% is named, and one with 0.095% isn't" {
  with_plant(mixing_plant, () => {
    log([
      "LOAD A mix 00:00:00 999 1 north",
      "LOAD B rom 00:00:00 1 9 south",
      "FLOW rom mix 00:00:01 100",
      "FLOW rom mix 00:00:37 0",
    ])
    expect ask("TRACE mix 00:05:00").lines().last() == "0.10% load B south 9.000"
    expect ask("ORIGINS mix 00:05:00").lines().last() == "0.10% origin south 9.000"

    log(["LOAD A mix 00:00:00 1049 1 north 1"])
    for command in ["TRACE", "ORIGINS"] {
      expect ask("{command} mix 00:05:00").lines().last() == "0.10% small 1"
    }
  })
}

test "a grade may rest on under a billionth of a sample, unless the search gave that ore up" {
  with_plant(
    mixing_plant.replace(`"name": "mix"`, `"name": "mix", "opening_tons": 10000000`),
    () => {
      log([
        "LOAD A rom 00:00:00 0.001 90 bag",
        "FLOW rom mix 00:00:01 3.6",
        "FLOW rom mix 00:00:02 0",
      ])
      expect ask("TRACE mix 01:00:00")
        == answer(["grade 90.000 g/t for 0.00%", "100.00% unknown opening-stock"])

      // Now the bag waits in the bin for two days.
      log([
        "FLOW rom mix 00:00:01 0 1",
        "FLOW rom mix 2027-01-03T00:00:00Z 3.6",
        "FLOW rom mix 2027-01-03T00:00:01Z 0",
      ])
      expect ask("TRACE mix 2027-01-03T01:00:00Z") == all_opening
    },
  )
}

// ## Several callers at once

test "stations that ask while a logger writes get the answer from before or after" {
  with_plant(belt_plant, () => {
    log(shift)
    question = "TRACE cv1 08:00:00"
    requests = [question, "SPEED cv1 01:30:00 0", question]
    replies = simulate(only: [], () => tasks.map_index(3, i => ask(requests[i], "client-{i}")))
    expect replies[1] == "OK"
    expect [replies[0], replies[2]].all(
      reply => reply == all_from("A north 1.000") or reply == all_from("B south 3.000")
    )
    expect ask(question) == all_from("A north 1.000")
  })
}

// The next two have much less to replay than the one above, so they're run in many more orders.
// desk.tests has a short race that involves checkpoints.
test "a logger that asks once its correction is confirmed sees it, whoever else is asking" {
  with_plant(belt_plant, () => {
    log(["LOAD A rom 00:00:01 60 1 north"])
    question = "TRACE rom 00:00:02"
    correct_and_ask = ["LOAD A rom 00:00:02 60 1 north 1", question]
    (station, logger) = simulate(
      only: [],
      () => tasks.all(
        () => ask(question),
        () => correct_and_ask.map(request => ask(request, "logger")),
      ),
    )
    expect station == all_from("A north 1.000") or station == all_unlogged
    expect logger == ["OK", all_unlogged]
  })
}

test "stations that ask at once each get the answer to their own question" {
  with_plant(belt_plant, () => {
    log(["LOAD A rom 00:00:00 60 1 north"])
    places = ["rom", "cv1", "rom"]
    replies = simulate(
      only: [],
      () => tasks.map_index(3, i => ask("TRACE {places[i]} 00:00:01", "client-{i}")),
    )
    expect replies == [all_from("A north 1.000"), all_unlogged, all_from("A north 1.000")]
  })
}

test "wherever a search is stopped, every station hears, and only that question is refused" {
  with_plant(belt_plant, () => {
    log(["LOAD A rom 00:00:00 60 1 north"])
    questions = ["rom", "cv1", "rom", "mill"].map(place => "TRACE {place} 00:00:01")
    answers = [all_from("A north 1.000"), all_unlogged, all_from("A north 1.000"), all_opening]
    since = checkpoint()
    replies =
      simulate(only: [:task_panic], () => tasks.map_index(4, i => ask(questions[i], "client-{i}")))

    var refused = Set<Text>()
    for i, reply in replies {
      if reply == answers[i] { continue }
      expect reply == "ERR {rejection.Rejection.down.describe()}"
      refused.add(questions[i])
    }

    expect refused.size <= since.log_lines().count(line => line.contains("a trace was stopped"))
    for i, question in questions { expect ask(question) == answers[i] }
  })
}
