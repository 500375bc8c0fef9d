// The tunings that the browser keeps. Each has its own key, and is written only once, so a save
// can't touch another tuning, however stale the tab that makes it.
import json
import page
import storage
import ./tunings { Kept, Refusal, Tuning, admit }

const prefix = "shelf/"

pub data Shelved { key storage_key: Text, kept: Kept }

// The newest is first.
pub var all = read_all()

live other_tabs = storage.watch(prefix, on.outside_change: look_again())

fn saved_keys() -> List<Text> { Storage.keys(:local).filter(it => it.starts_with(prefix)) }

fn read_all() -> List<Shelved> {
  var found = List<Shelved>()
  for storage_key in saved_keys() {
    text = Storage.get(:local, storage_key) else continue
    if json.try_decode<Kept>(text) is some(kept) { found.push(Shelved { storage_key, kept }) }
  }

  found.sorted_by(it => -it.kept.number)
}

pub fn look_again() { @all = read_all() }

pub fn keep(name: Str, tuning: Tuning) fails Refusal {
  // News of another tab's save takes a moment to arrive.
  look_again()
  kept = admit(@all.map(it => it.kept), name, tuning)
  if not Storage.set_if_unchanged(:local, prefix + page.uuid(), none, json.encode(kept)) {
    fail Refusal.not_saved
  }

  look_again()
}

// Returns false if the browser refuses.
pub fn remove(storage_key: Str) -> Bool {
  claim before Storage.set(_, erased, text) { erased == storage_key and text is none }

  is_removed = Storage.set(:local, storage_key, none)
  look_again()
  is_removed
}
