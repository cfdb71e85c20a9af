// The highest total that any card has shown in this browser.
//
// A browser has no lock on its storage, so one tab could write over a higher total that another had
// just stored. So each total has a key of its own, and the best is the highest that's there.
import storage
import ./sim/job { Job }

// A job has 30 ships, with three stars each. A total of 0 is never a best.
type Best = Int where 1 <= it <= 90

const prefix = "moon-dust-best/"

// This outlasts a storage that's refused or cleared, until the page is reloaded.
pub var best = highest(none, stored_entries())

live other_tabs = storage.watch(prefix, on.outside_change: catch_up())

data Entry { name: Text, total: Best? }

fn stored_entries() -> List<Entry> {
  Storage.keys(:local)
    .filter(name => name.starts_with(prefix))
    .map(name => Entry { name, total: total_under(name) })
}

fn total_under(name: Str) -> Best? { Best.of(try (try Storage.get(:local, name)).to_int()) }

fn highest(known: Best?, entries: [Entry]) -> Best? {
  claim (result else 0) >= (known else 0)
  claim every entry in entries { (result else 0) >= (entry.total else 0) }
  claim result == known or any entry in entries { result == entry.total }

  var top = known
  for entry in entries {
    if entry.total is some(total) and total > (top else 0) { top = total }
  }

  top
}

fn catch_up() { @best = highest(@best, stored_entries()) }

// Call this when a job's card is shown. It returns whether that's a new best.
pub fn submit(job: Job) -> Bool {
  require job.verdict() is not none

  beat(edit @best, job.total(), stored_entries())
}

// Another tab may have changed the storage since `seen` was read from it.
fn beat(edit known: Best?, total: Int, seen: [Entry]) -> Bool {
  spec beats_all = every entry in seen { total > (entry.total else 0) }
  claim result == (1 <= total <= 90 and total > (old known else 0) and beats_all)

  // The best never goes down, and rises only to this total or to one that was stored.
  claim (known else 0) >= (old known else 0) and if result { known == total }
  claim result or known == old known or any entry in seen { known == entry.total }

  // A total is written only under its own key, so it can't replace a higher one. Nothing is removed
  // until a higher total has been stored.
  spec own_key = "{prefix}{total}"
  claim before Storage.set(_, changed, value) {
    if value is some(text) {
      changed == own_key and text == "{total}"
    } else {
      changed != own_key
        and Storage.set(_, own_key, _) returned true
        and any entry in seen { entry.name == changed and (entry.total else 0) < total }
    }
  }

  known = highest(known, seen)
  reached = Best.of(total) else return false
  if reached <= (known else 0) { return false }
  known = reached

  // What it beats is removed only once it's safely there itself.
  name = "{prefix}{total}"
  if Storage.set(:local, name, "{total}") {
    for entry in seen {
      if entry.name != name { _ = Storage.set(:local, entry.name, none) }
    }
  }

  true
}
