// An attempt is one worker's claim on one candidate, and later its report of what happened.
import json { Json }
import sha256
import ./script { Selection }

// Stands for a candidate in an index, where its thousands of positions wouldn't fit.
pub type Fingerprint = [u8; 32]

pub fn fingerprint_of(candidate: Selection) -> Fingerprint { sha256.sha256(bytes_of(candidate)) }

fn bytes_of(candidate: Selection) -> List<u8> {
  claim result.size == 2 * candidate.size()
  claim every at, position in candidate.positions { result.le16(2 * at) == some(u16(position)) }

  proof script.selections_are_bounded(candidate)
  var bytes = List<u8>()
  for at, position in candidate.positions {
    invariant bytes.size == 2 * at and bytes.size <= 2 * script.max_statements

    bytes.put_le16(position)
  }

  bytes
}

// Two candidates only have the same fingerprint if they're the same, or SHA-256 has a collision.
pub proof fn fingerprints_differ(one: Selection, other: Selection) {
  claim if one != other and fingerprint_of(one) == fingerprint_of(other) {
    bytes_of(one) != bytes_of(other)
      and sha256.sha256(bytes_of(one)) == sha256.sha256(bytes_of(other))
  }
}

pub type Signature = Text where 1 <= it.size <= 2_000

// What a worker saw. If it didn't run the candidate to the end, it has abandoned it.
pub type Outcome = crashed(Crashed) | no_crash | abandoned
pub data Crashed { signature: Signature }
pub Outcome is Json { tag = :member("outcome") }

// What the service makes of that.
pub type Verdict = reproduced | other_crash | no_crash | abandoned

pub fn Outcome.verdict(self, wanted: Str) -> Verdict {
  claim (result is :reproduced) == (self is :crashed(crash) and crash.signature == wanted)
  claim (result is :other_crash) == (self is :crashed(crash) and crash.signature != wanted)
  claim (result is :no_crash) == (self is :no_crash)

  match self {
    :crashed(crash) => if crash.signature == wanted { :reproduced } else { :other_crash }
    :no_crash => :no_crash
    :abandoned => :abandoned
  }
}

pub table Verdict.is_miss(self) -> Bool {
  :other_crash or :no_crash => true
  :reproduced or :abandoned => false
}

pub data Report { outcome: Outcome, verdict: Verdict, is_adopted: Bool }

// A candidate may take 40 KB, so it's only kept until its report comes.
pub type Stage = claimed(Selection) | reported(Report)

// Whether a claim was handed out to see if its candidate crashes, or to measure the best script.
pub type Purpose = trying | measuring

pub data Attempt {
  fingerprint: Fingerprint,
  expires_at: Moment,
  stage: Stage,
  purpose: Purpose = :trying,
}
