// Helpers that several modules' tests share.
import json
import ./layout { Layout, PlantFile }

// Builds a plant from its units in JSON. It starts at second 0, and has an exit named "out".
pub fn layout_of(units: [Str]) -> Layout {
  all = (copy units + [`{"kind":"exit","name":"out"}`]).join(",")
  Layout.from_file(
    json.decode_strict<PlantFile>(`{"start":"1970-01-01T00:00:00Z","units":[` + all + "]}")
  )
}
