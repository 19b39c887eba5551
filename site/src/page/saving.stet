// Keeps the gardener's work in the browser's storage, and knows when that has failed.
import json
import page
import router
import storage
import ../results { Entry }
import ../saves { Season, Setup }

const setup_key = "watering/planters"
const season_prefix = "watering/season/"

// The text that the browser has refused, by its key.
var unsaved = Map<Text, Text>()
pub live has_failed = not @unsaved.is_empty()

// This tab's setup, as it opened or was last changed. Another tab's changes never reach it.
pub var setup = read_setup() else Setup.first()

// What the browser held when this tab last changed its setup.
var replaced_setup: Text? = none

fn read_setup() -> Setup? { json.try_decode<Setup>(try Storage.get(:local, setup_key)) }

pub fn keep_setup(take now: Setup) {
  if now == @setup { return }
  (@setup, @replaced_setup) = (now, Storage.get(:local, setup_key))
  write(setup_key, json.encode(@setup))
}

// Every tab's seasons by their keys, with any of this tab's that couldn't be saved.
pub var seasons = with_stored_seasons(Map())
live other_seasons = storage.watch(season_prefix, on.outside_change: read_seasons())

fn stored_season_keys() -> List<Text> {
  Storage.keys(:local).filter(key => key.starts_with(season_prefix))
}

// A season never changes once it's written, so only those that aren't `known` are read.
fn with_stored_seasons(take known: Map<Text, Season>) -> Map<Text, Season> {
  for key in stored_season_keys() {
    if known.has(key) { continue }
    text = Storage.get(:local, key) else continue
    known[key] = json.try_decode<Season>(text) else continue
  }

  known
}

fn read_seasons() {
  kept = Set.of(season_keys())
  @seasons.retain((key, _) => kept.has(key))
  @seasons = with_stored_seasons(replace(edit @seasons, Map()))
}

// Returns the key that it's kept under.
pub fn add_season(take entries: List<Entry>) -> ignorable Text {
  read_seasons()
  key = season_prefix + page.uuid()
  season = Season { order: saves.next_order(@seasons), entries }
  write(key, json.encode(season))
  @seasons[key] = season
  key
}

// These include any that can't be read, or couldn't be saved.
pub fn season_keys() -> List<Text> {
  stored_season_keys() + @unsaved.keys().filter(key => key.starts_with(season_prefix))
}

pub fn remove_seasons(keys: [Text]) {
  for key in keys {
    _ = @unsaved.swap_remove(key)
    _ = Storage.set(:local, key, none)
  }

  // That may have made room.
  write_unsaved()
  read_seasons()
}

fn write(key: Str, take text: Text) {
  @unsaved[key] = text
  write_unsaved()
}

fn write_unsaved() {
  // The tab that changed last decides what reopens, so an earlier change isn't tried again.
  if Storage.get(:local, setup_key) != @replaced_setup { _ = @unsaved.swap_remove(setup_key) }
  @unsaved.retain((key, text) => not Storage.set(:local, key, text))
}

task try_again {
  run while @has_failed

  loop {
    await sleep(5s)
    write_unsaved()
  }
}

task guard_unsaved_work {
  run while @has_failed

  await router.ask_before_leaving("Leave? Your latest work couldn't be saved.")
}

pub view Failure() {
  if @has_failed {
    <p class="alert warning" role="alert">
      "Couldn't save. This browser's storage is full or turned off."
    </p>
  }
}
