// What the browser keeps from one visit to the next.
import json { Json }
import ./packing { Packed }
import ./results { Entry }
import ./rules/experiments { Arrangement, Experiment }
import ./rules/garden { planter_count }
import ./rules/watering { Ration, usual_ration }

// All that a fresh season is started from.
pub data Setup { experiment: Experiment, arrangements: List<Packed>, ration: Ration }
  where arrangements.size == planter_count

pub Setup is Json { is_saved = true }

pub fn Setup.of(experiment: Experiment, arrangements: [Arrangement], ration: Ration) -> Setup {
  require arrangements.size == planter_count

  Setup { experiment, arrangements: arrangements.map(one => packing.pack(one)), ration }
}

pub proof fn a_setup_reads_back(setup: Setup) {
  claim json.try_decode<Setup>(json.encode(setup)) == setup
}

pub fn Setup.first() -> Setup {
  Setup.of(:three_gardeners, Experiment.three_gardeners.arrangements(), usual_ration)
}

// A season that's been written down. Each is kept under a key of its own, so no tab ever writes
// over another's. Two tabs may give theirs the same `order` at the same moment, so a season's
// number isn't saved, and is its place among them all.
pub data Season { order: u32, entries: List<Entry> }
  where entries.map(entry => entry.planter) == [1, 2, 3]

pub Season is Json { is_saved = true }

pub fn next_order(seasons: Map<Text, Season>) -> u32 {
  last = seasons.values().map(season => season.order).max() else return 0
  last.checked_add(1) else last
}

// The seasons' keys, from the first season to the last.
pub fn keys_in_order(seasons: Map<Text, Season>) -> List<Text> {
  claim is_permutation(result, seasons.keys())

  seasons.keys().sorted_by(key => (seasons.get(key)?.order else 0, key[..]))
}

// The number of the season that's kept under `key`, or of the next if it isn't one of these.
pub fn number_of(seasons: Map<Text, Season>, key: Text?) -> Int {
  (keys_in_order(seasons).find_where(other => other == key) else seasons.size) + 1
}

// The rows of every season but the `present` one, with the latest first.
pub fn earlier_entries(seasons: Map<Text, Season>, present: Text?) -> List<Entry> {
  var entries = List<Entry>()
  for k, key in reverse keys_in_order(seasons) {
    if key == present { continue }
    season = seasons.get(key) else panic("the key is one of theirs")
    for entry in season.entries { entries.push(Entry { ..entry, season: k + 1 }) }
  }

  entries
}
