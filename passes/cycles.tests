import ../machine/parser { parse }
import ../testing/plain/analysis { Listing }
import ../testing/plain/knowledge { plain_known }
import ./forward { find_known }

// Returns the known bits of `total`, in a loop whose instructions are separated by " | ".
fn known_of_total(body: Str) -> u64 {
  function = parse("""
    function(x)
    entry:
      byte = load.8 x
      jump again
    again:
      total = phi entry: 0, again: next
      {body.replace(" | ", "\n")}
      branch x, again, done
    done:
      return total
    """)
  facts = find_known(function).known[..function.code.size]
  expect facts == plain_known(Listing.of(function)).facts
  facts[Int(function.find("total") else panic("total is defined"))].mask()
}

// A total loses only the bits that its carries and shifts reach, and that come back around the
// loop.
test known_of_total {
  "a = shl.64 total, 16 | next = xor.64 a, byte"       => 0xff00_ff00_ff00_ff00
  "a = mul.32 total, 31 | next = add.32 a, byte"       => 0xffff_ffff_0000_0000
  "a = mul.64 total, 1 | next = or.64 a, byte"         => 0xffff_ffff_ffff_ff00
  "next = add.64 total, 1"                             => 0
  "next = sub.32 total, 12"                            => 0xffff_ffff_0000_0003
  "next = add.8 total, 0x100"                          => all_bits
  "a = add.64 total, 1 | next = sub.64 a, 1"           => all_bits
  "a = add.64 total, 1 | next = add.64 a, 1"           => 1
  "a = add.64 total, byte | next = and.64 a, 0xff0fff" => 0xffff_ffff_ffff_f000
  "a = add.64 total, byte | next = shr.64 a, 1"        => 0xffff_ffff_ffff_ff00
  "a = add.64 total, byte | b = shl.64 a, 48 | next = shr.64 b, 48" => 0xffff_ffff_ffff_0000
  "a = add.64 total, byte | next = select 1, byte, a"  => 0xffff_ffff_ffff_ff00
}
