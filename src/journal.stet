// Remembers which orders may have a refund on its way, so that a restart knows to check before it
// sends, and which refunds they've had. It's a folder with a file for each order that has either.
import io
import json { Json }
import ./concern { Concern }
import ./records { Id }
import ./refunds { Plan, Share }
import ./sightings { Sighting }

// No other run can open the journal while this value lasts.
pub type Journal { folder: Path, lock: io.Lock }

pub data Record {
  plan: Plan?,  // what this program's refunds were begun under, if any were
  outstanding: List<Share>,  // the plan's shares that the service isn't known to have accepted
  seen: List<Sighting> = [],  // every refund that the service has listed or answered with
  done: List<Sighting> = [],  // those of them that have ever been done
  declined: List<Sighting> = [],  // those that have no key, and were declined
  keeps_keyed_done: Bool = false,  // false if it was saved when `done` left out refunds with a key
} where plan is not none or outstanding.is_empty(), "has outstanding shares but no plan"

Record is Json { is_saved = true }

// Fails with `busy` if another run has it open.
pub fn open(folder: Path) -> Journal {
  io.make_folders(folder)
  Journal { folder, lock: io.lock("{folder}/", 0s) }
}

pub fn Journal.load(self, order: Id) -> Record {
  saved = io.read(@file_for(order)) catch e {
    if e.reason is :missing {
      return Record { plan: none, outstanding: [], keeps_keyed_done: true }
    }

    fail Concern.journal_failed("{e}")
  }

  record = json.decode_saved<Record>(saved) catch e {
    fail Concern.journal_failed("{order}.json is damaged: {e}")
  }

  if record.keeps_keyed_done { return record }

  // Any of its refunds by hand with a key may have been done, so none of them can be paid again.
  maybe_done = record.seen.filter(seen => seen.key is some(key) and not refunds.is_our_key(key))
  Record { ..record, done: record.done + maybe_done, keeps_keyed_done: true }
}

// Once this returns, the record survives a power cut.
pub fn Journal.save(self, order: Id, record: Record) {
  claim if succeeds {
    any io.save(path, saved, is_durable) returned _ {
      path == @file_for(order) and json.spells(saved, record) and is_durable
    }
  }

  io.save(@file_for(order), json.encode(record)) catch e { fail Concern.journal_failed("{e}") }
}

fn Journal.file_for(self, order: Id) -> Path { "{@folder}/{order}.json" }
