// An attempt is one worker's claim on one candidate.
import sha256
import ./script { Selection }

// Stands for a candidate in an index, where its thousands of positions wouldn't fit.
pub type Fingerprint = [u8; 32]

pub fn fingerprint_of(candidate: Selection) -> Fingerprint {
  var bytes = List<u8>()
  for position in candidate.positions { bytes.put_le16(position) }
  sha256.sha256(bytes)
}

pub data Attempt { fingerprint: Fingerprint, expires_at: Moment, candidate: Selection }
