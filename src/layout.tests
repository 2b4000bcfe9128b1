// Builds a plant from its units in JSON. It starts at second 0, and has an exit named "out".
fn read_units(units: [Str]) -> Layout {
  all = (copy units + [`{"kind":"exit","name":"out"}`]).join(",")
  Layout.from_file(
    json.decode_strict<PlantFile>(`{"start":"1970-01-01T00:00:00Z","units":[` + all + "]}")
  )
}

test "units are linked in both directions, and may form a loop" {
  plan = read_units([
    `{"kind":"tank","name":"mill","opening_tons":1,"metered_to":["cv"],`
      + `"overflow":{"above_tons":2,"to":"out"}}`,
    `{"kind":"belt","name":"cv","meters":12.5,"to":"mill"}`,
  ])
  expect plan.units == [
    Unit { name: "mill", kind: :tank, opening: 360_000, inlets: [2], outlets: [0, 1] },
    Unit { name: "cv", kind: :belt(1250), inlets: [0], outlets: [2] },
    Unit { name: "out", kind: :exit, inlets: [1] },
  ]
  expect plan.links == [
    Link { from: 0, to: 1, drive: :meter },
    Link { from: 0, to: 2, drive: :overflow(720_000) },
    Link { from: 1, to: 0, drive: :head },
  ]
}

test "a plant that makes no sense is refused" {
  expect read_units([`{"kind":"bin","name":"out"}`]) fails Mistake {
    message: "two units are named out",
  }

  expect read_units([`{"kind":"belt","name":"cv","meters":0,"to":"out"}`]) fails Mistake {
    message: "cv has no length",
  }

  expect read_units([`{"kind":"belt","name":"cv","meters":9,"to":"mill"}`]) fails Mistake {
    message: "cv feeds mill, which isn't a unit",
  }

  expect read_units([`{"kind":"bin","name":"rom","metered_to":["rom"]}`]) fails Mistake {
    message: "rom feeds itself",
  }

  expect read_units([`{"kind":"bin","name":"rom","metered_to":["out","out"]}`]) fails Mistake {
    message: "rom has two meters to out",
  }

  expect Layout.from_file(PlantFile { start: "today", units: [] }) fails Mistake { .. }
}

// Makes `count` bins, each with a meter to each of the first `outlets` others.
fn bins(count: Size, outlets: Size) -> Layout {
  units = List.filled_by(count, i => {
    metered_to = List.filled_by(outlets, k => Name("b{(i + k + 1) % count}"))
    UnitFile.bin(VesselFile { name: Name("b{i}"), metered_to })
  })

  Layout.from_file(PlantFile { start: "2027-01-01T00:00:00Z", units })
}

test "a plant may have 100 units and 200 links" {
  expect bins(100, 2).links.size == 200
  expect bins(101, 1) fails Mistake { message: "there are over 100 units" }
  expect bins(67, 3) fails Mistake { message: "there are over 200 links" }
}
