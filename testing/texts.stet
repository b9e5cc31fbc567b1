// Varies a function's text, for the tests of the parser.

import random { Rng }

import ./generate { pick }

// Gives the values and blocks of a built function names of other lengths, and of any letters.
pub fn renamed(edit rng: Rng, text: Str) -> Text {
  stem = "Zz_a9A0".repeat(12).first_bytes(pick(edit rng, [1, 5, 6, 7, 8, 14, 15, 30, 70])) + ""
  text
    .replace(" v", " {stem}")
    .replace("(v", "({stem}")
    .replace(" b", " _{stem}")
    .replace("\nb", "\n_{stem}")
    .replace("_{stem}ranch", "branch")
}

const scraps: List<Text> = " |  |\t|\n|\r|\r\n|\u{b}|\u{c}|\u{0}|\u{feff}|é|;| ; a, b:|:|,|, |=| = |.|-|+|_|@|`|[|/|0|7|64|0x|f|G|x|v1|b0|b9|99999999|ffffffff|phi|jump |.8|.16|b7:\n".split(
  '|'
).map(scrap => scrap + "")

// Makes a few small edits. Many leave the text valid, but not as the printer would write it.
pub fn damaged(edit rng: Rng, text: Str) -> Text {
  var chars = text.char_list()
  for _ in 0..rng.between(1, 2) {
    var at = rng.below(chars.size + 1)
    if rng.chance(0.5) {
      at += chars[at..].find(pick(edit rng, ['\n', ' ', ','])) else 0
    }

    removed = min(pick(edit rng, [0, 0, 0, 1, 1, 2, 20]), chars.size - at)
    added: List<Char> = if rng.chance(0.8) { pick(edit rng, scraps).char_list() } else { [] }
    chars.replace_range(at, at + removed, added)
  }

  Text.from_chars(chars)
}
