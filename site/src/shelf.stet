// The tunings that the browser keeps. Each has its own key, and is written only once, so a save
// can't touch another tuning, however stale the tab that makes it.
import json
import page
import storage
import ./tunings { Kept, Refusal, Tuning, admit }

const prefix = "shelf/"

pub data Shelved { key storage_key: Text, kept: Kept }

// The newest tuning is first. `unread` has the keys of those that can't be read.
data Contents { tunings: List<Shelved> = [], unread: List<Text> = [] }

var contents = read_contents()

// The notice goes even if the browser has no room to move these aside.
var dismissed: List<Text> = []

live other_tabs = storage.watch(prefix, on.outside_change: look_again())

pub live all = @contents.tunings
pub live unread_count = @contents.unread.count(it => not @dismissed.has(it))

fn read_contents() -> Contents {
  var found = Contents {}
  for storage_key in Storage.keys(:local).filter(it => it.starts_with(prefix)) {
    text = Storage.get(:local, storage_key) else continue
    match json.try_decode<Kept>(text) {
      some(kept) => found.tunings.push(Shelved { storage_key, kept })
      none => found.unread.push(storage_key)
    }
  }

  found.tunings.sort_by(it => -it.kept.number)
  found
}

pub fn look_again() { @contents = read_contents() }

pub fn keep(name: Str, tuning: Tuning) fails Refusal {
  // It saves at most this one tuning, and only under a key that holds nothing.
  claim Storage.set never called and Storage.set_if_unchanged.calls.size <= 1
  claim before Storage.set_if_unchanged(_, _, was, text) {
    was is none and last admit(tuning: tuning) returned admitted and json.spells(text, admitted)
  }

  claim if succeeds { Storage.set_if_unchanged returned true }

  // News of another tab's save takes a moment to arrive.
  look_again()
  kept = admit(@all.map(it => it.kept), name, tuning)
  if not Storage.set_if_unchanged(:local, prefix + page.uuid(), none, json.encode(kept)) {
    fail Refusal.not_saved
  }

  look_again()
}

// Returns false if the browser refuses.
pub fn remove(storage_key: Str) -> Bool {
  claim before Storage.set(_, erased, text) { erased == storage_key and text is none }

  is_removed = Storage.set(:local, storage_key, none)
  look_again()
  is_removed
}

// Nothing is moved until now, or a tab that nobody is looking at could take the only notice.
pub fn dismiss_unread_notice() {
  @dismissed = @contents.unread
  for storage_key in copy @dismissed { set_aside(storage_key) }
  look_again()
}

pub fn set_aside(storage_key: Str) {
  // What's erased can't be read, and has been copied.
  claim before Storage.set(_, erased, _) {
    erased == storage_key
      and last Storage.get(key: storage_key) returned some(found)
      and json.try_decode<Kept>(found) is none
      and Storage.set_if_unchanged(value: found) returned true
  }

  claim before Storage.set_if_unchanged(_, _, was, _) { was is none }

  text = Storage.get(:local, storage_key) else return
  if json.try_decode<Kept>(text) is not none { return }
  if Storage.set_if_unchanged(:local, "shelf.unread/{page.uuid()}", none, text) {
    _ = Storage.set(:local, storage_key, none)
  }
}
