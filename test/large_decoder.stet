// Takes a decoder of a million instructions through each step, and compares the answers with the
// plain versions'. Long numbers in names and large tables only come up at this size.

import knownbits

import ../testing/decoder { decoder }
import ../testing/plain/analysis { Listing }
import ../testing/plain/optimizer { plain_optimize }
import ../testing/plain/parser { plain_parse }
import ../testing/plain/printer { plain_text }

data Mismatch { step: Text }

fn main() {
  built = decoder(0, 1_000_000)
  text = built.text()
  if text != plain_text(built) { fail Mismatch { step: "writing" } }

  parsed = knownbits.parse(text)
  listing = Listing.of(parsed)
  if listing != Listing.of(plain_parse(text).function) { fail Mismatch { step: "parsing" } }

  better = knownbits.optimize(parsed)
  if Listing.of(better) != plain_optimize(listing) { fail Mismatch { step: "optimizing" } }
  if better.text() != plain_text(better) { fail Mismatch { step: "writing the result" } }
}
