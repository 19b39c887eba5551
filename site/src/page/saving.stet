// Keeps the gardener's work in the browser's storage, and knows when that has failed.
import json
import router
import storage
import ../saves { Setup }

const setup_key = "watering/planters"

// The text that the browser has refused, by its key.
var unsaved = Map<Text, Text>()
pub live has_failed = not @unsaved.is_empty()

// This tab's setup, as it opened or was last changed. Another tab's changes never reach it.
pub var setup = read_setup() else Setup.first()

// The tab that changed last decides what reopens, so an earlier change isn't tried again.
live other_setups = storage.watch(setup_key, on.outside_change: _ = @unsaved.swap_remove(setup_key))

fn read_setup() -> Setup? { json.try_decode<Setup>(try Storage.get(:local, setup_key)) }

pub fn keep_setup(take now: Setup) {
  if now == @setup { return }
  @setup = now
  write(setup_key, json.encode(@setup))
}

fn write(key: Str, take text: Text) {
  @unsaved[key] = text
  write_unsaved()
}

fn write_unsaved() {
  @unsaved.retain((key, text) => not Storage.set(:local, key, text))
}

task try_again {
  run while @has_failed

  loop {
    await sleep(5s)
    write_unsaved()
  }
}

task guard_unsaved_work {
  run while @has_failed

  await router.ask_before_leaving("Leave? Your latest work couldn't be saved.")
}

pub view Failure() {
  if @has_failed {
    <p class="alert warning" role="alert">
      "Couldn't save. This browser's storage is full or turned off."
    </p>
  }
}
