// A crash that a candidate caused, whose signature isn't the one that the developer is after.
import codec
import sha256
import ./attempt { Signature }
import ./script { Selection }

pub data OtherCrash { signature: Signature, shortest: Selection, times_seen: Int = 1 }

// A signature may be long and hold any character, so paths and keys have its hash.
pub fn id_of(signature: Str) -> Text { codec.hex(sha256.sha256(signature)) }

pub fn OtherCrash.see_again(edit self, candidate: Selection) {
  claim @signature == old @signature
  claim @shortest == candidate or @shortest == old @shortest
  claim @shortest.size() == min(candidate.size(), (old @shortest).size())

  @times_seen += 1
  if candidate.size() < @shortest.size() { @shortest = candidate }
}
