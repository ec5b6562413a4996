// Breaks ties in a way that anyone can repeat. The seed's hash is published from the start, so
// nobody can draw again, and the seed only after the match, so nobody can pick a lucky id.
import codec
import sha256

pub fn new_seed() -> Text { codec.hex(Random.bytes(32)) }

pub fn seed_hash(seed: Str) -> Text { codec.hex(sha256.sha256(seed)) }

// A child has one ticket for all schools, and the lower one wins.
pub fn ticket(seed: Str, child: Str) -> Text {
  claim never panics
  claim terminates

  var hash = sha256.Sha256.new()
  hash.add(seed)
  hash.add(":")
  codec.hex(hash.digest_with(child))
}

// These are what `printf seed | sha256sum` and `printf seed:ann | sha256sum` print.
expect seed_hash("seed") == "19b25856e1c150ca834cffc8b59b23adbd0ec0389e58eb22b3b64768098d002b"
expect ticket("seed", "ann") == "0527cf7ea4126cd7642109e63a71588e954c10b5f10f366317b0f17d802bbe3a"
