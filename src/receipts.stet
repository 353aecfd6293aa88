// An entry's receipt, in each of the forms that it takes.
import format { Flat }
import json { Json }
import server/http { Created, Reply, Response }
import ./scoring { Score }

// What came of saving an entry. A warning of missing labels has no say in it.
pub data Outcome is Json { number: Int, moved_public_score: Bool, public_score: Score }

// What the store keeps, to answer a retry. When it's short of memory or disk, it keeps no reply of
// over 2,000 bytes, and the missing labels' names alone can be longer. So they aren't stored.
data Stored is Json { outcome: Flat<Outcome>, missing_label_count: Int }

// What an older version stored and sent, before receipts had a warning.
type StoredBeforeWarnings = Outcome

// What the vendor is sent.
data Sent is Json { stored: Flat<Stored>, missing_labels: List<Text> }

pub fn to_store(outcome: Outcome, missing_label_count: Int) -> Response {
  Created(Stored { outcome: Flat(outcome), missing_label_count }).respond()
}

// `kept` is the store's reply, to this request or to the one that it's a retry of. A retry has the
// same file, and so the same missing labels.
pub fn to_send(take kept: Response, missing_labels: List<Text>) -> Response {
  body = kept.bytes()?.utf8() else panic("a receipt is text, and has no secret")
  if json.try_decode<Stored>(body) is some(stored) {
    sent = Created(Sent { stored: Flat(stored), missing_labels }).respond()
    if kept.is_repeat { sent.as_repeat() } else { sent }
  } else if json.try_decode<StoredBeforeWarnings>(body) is not none {
    kept
  } else {
    panic("an entry's write replies with a receipt")
  }
}
