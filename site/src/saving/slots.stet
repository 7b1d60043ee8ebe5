// Storage with a key for each eclipse. A browser has no lock, and is slow to pass a write on to its
// other windows, so two that wrote to one key would undo each other's saves.
import json { Json }
import storage
import ../notices
import ../rules/world { Seed }

fn key_of(name: Str, seed: Seed) -> Text { "{name}/{seed}" }

pub proof fn each_eclipse_has_its_own_key(name: Str, a: Seed, b: Seed) {
  claim (key_of(name, a) == key_of(name, b)) == (a == b)
}

// This is like having a `storage.slot` for each eclipse. A value that can't be saved is kept in
// `all` until another tab replaces it.
pub helper slots<T: Json + Copy + Owned>(name: Str) {
  // What storage had when it was last read or written.
  var texts = texts_under(name)
  pub var all = decode_all<T>(@texts)

  live other_tabs = storage.watch("{name}/", on.outside_change: read_all_again())

  fn read_all_again() {
    for seed in @texts.keys() + texts_under(name).keys() { read_again(seed) }
  }

  pub fn read_again(seed: Seed) {
    text = Storage.get(:local, key_of(name, seed))
    if text == @texts.get(seed) { return }
    assign(edit @texts, seed, text)
    assign(edit @all, seed, json.try_decode<T>(text else ""))
  }

  pub fn set(seed: Seed, value: T?) {
    text = value.map(saved => json.encode(saved))
    assign(edit @all, seed, value)
    if write(name, seed, text) {
      assign(edit @texts, seed, text)
    } else {
      notices.report_failed_save()
    }
  }
}

fn write(name: Str, seed: Seed, text: Str?) -> Bool {
  claim before Storage.set(_, key, _) { key == key_of(name, seed) }

  Storage.set(:local, key_of(name, seed), text)
}

fn texts_under(name: Str) -> Map<Seed, Text> {
  var texts = Map<Seed, Text>()
  for key in Storage.keys(:local) {
    number = key.strip_prefix("{name}/")?.to_int() else continue
    assign(edit texts, Seed.of(number) else continue, Storage.get(:local, key))
  }

  texts
}

fn decode_all<T: Json + Copy + Owned>(texts: Map<Seed, Text>) -> Map<Seed, T> {
  var values = Map<Seed, T>()
  for seed, text in texts { assign(edit values, seed, json.try_decode<T>(text)) }
  values
}

fn assign<T: Copy + Owned>(edit map: Map<Seed, T>, seed: Seed, value: T?) {
  if value is some(present) { map[seed] = present } else { _ = map.swap_remove(seed) }
}
