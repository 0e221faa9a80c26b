// Keeps the logbook in the browser, where all the open tabs share it. It isn't in a slot, which
// would stop saving for good if another tab wrote after one of its saves had failed.
import json
import storage
import ./animal { Species }
import ./logbook { Logbook }
import ./pop { Pop }
import ./rubber { Rubber }

const key = "logbook"

// All that this tab has seen. It only grows, whatever becomes of the saved logbook.
pub var book = load() else Logbook()

pub var has_failed = false

live other_tabs = storage.watch(key, on.outside_change: catch_up())

fn load() -> Logbook? { json.try_decode<Logbook>(try Storage.get(:local, key)) }

fn save(newest: Logbook) {
  @has_failed = not Storage.set(:local, key, json.encode(newest))
}

// Returns whether the pop is a new best.
pub fn record(pop: Pop) -> Bool { write(it => it.record(pop.rubber, pop.tenths())) }

// Returns whether this is the meeting that earns Tough.
pub fn meet(species: Species) -> Bool { write(it => it.meet(species)) }

pub fn choose_after(last: Rubber) -> Rubber { write(it => it.choose_after(last)) }

// The entry goes in the newest saved logbook, which may have news from another tab.
fn write<R: Owned + Copy>(entry: pure fn(edit Logbook) -> R) -> R {
  // No save lowers a best or forgets an animal that was saved before it, or that this tab has seen.
  claim before save(next) {
    last load returned found and next.covers(found else old @book) and next.covers(old @book)
  }

  var newest = load() else @book
  newest.merge(@book)
  answer = entry(edit newest)
  save(newest)
  @book = newest
  answer
}

// If two tabs save at the same moment, one save is lost, and its tab then puts it back.
fn catch_up() {
  newest = load() else return
  if newest.covers(@book) {
    @book = newest
  } else {
    write(_ => {})
  }
}
