// Remembers which orders may have a refund on its way, so that a restart knows to check before it
// sends, and which refunds they've had. It's a folder with a file for each order that has either.
import io
import json { Json }
import ./concern { Concern }
import ./records { Id }
import ./refunds { Plan, Share }
import ./sightings { History, Sighting }

// No other run can open the journal while this value lasts.
pub type Journal { folder: Path, lock: io.Lock }

pub data Record {
  plan: Plan? = none,             // what this program's refunds were begun under, if any were
  outstanding: List<Share> = [],  // the plan's shares that the service isn't known to have accepted
  history: History = History {},
} where plan is not none or outstanding.is_empty()

pub data InUse {}

pub InUse is Shown {
  fn text(self) -> LogLine { "another run has the journal" }
}

pub fn open(folder: Path) -> Journal {
  {
    io.make_folders(folder)
    Journal { folder, lock: io.lock("{folder}/", 0s) }
  } catch io.Error { reason: :busy, .. } {
    fail InUse {}
  }
}

pub fn Journal.load(self, order: Id) -> Record {
  saved = io.read(@file_for(order)) catch e {
    if e.reason is :missing { return Record {} }
    fail Concern.journal_failed("{e}")
  }

  file = json.decode_saved<RecordFile>(saved) catch e {
    fail Concern.journal_failed("{order}.json is damaged: {e}")
  }

  from_file(file)
}

// Once this returns, the record survives a power cut.
pub fn Journal.save(self, order: Id, record: Record) {
  claim if succeeds {
    any io.save(path, saved, is_durable) returned _ {
      path == @file_for(order) and json.spells(saved, to_file(record)) and is_durable
    }
  }

  io.save(@file_for(order), json.encode(to_file(record))) catch e {
    fail Concern.journal_failed("{e}")
  }
}

fn Journal.file_for(self, order: Id) -> Path { "{@folder}/{order}.json" }

// A record as its file lays it out. Earlier releases left out the fields that have defaults.
data RecordFile {
  plan: Plan?,
  outstanding: List<Share>,
  seen: List<Sighting> = [],
  done: List<Sighting> = [],
  declined: List<Sighting> = [],
  is_done_complete: Bool = false,  // whether `done` has every refund that was seen done
} where plan is not none or outstanding.is_empty(), "has outstanding shares but no plan"

RecordFile is Json {
  is_saved = true
  is_done_complete as "keeps_keyed_done"
}

fn to_file(record: Record) -> RecordFile {
  claim from_file(result) == record

  RecordFile {
    plan: record.plan,
    outstanding: record.outstanding,
    seen: record.history.seen,
    done: record.history.done,
    declined: record.history.declined,
    is_done_complete: true,
  }
}

fn from_file(take file: RecordFile) -> Record {
  var history = History { seen: file.seen, done: file.done, declined: file.declined }
  if not file.is_done_complete { history.assume_keyed_were_done() }
  Record { plan: file.plan, outstanding: file.outstanding, history }
}
