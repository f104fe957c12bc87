import random { Rng }
import ./samples { signed }

// Types an address with any letters in capitals, and any spaces around its words.
fn typed(address: Str, edit rng: Rng) -> Identity {
  var text = " ".repeat(rng.below(3))
  for char in address.chars {
    text.push_char(if rng.chance(0.5) { unicode.upper_char(char) } else { char })
    if char == ' ' {
      text.add(rng.choice(["", " ", "  ", "\t", "\u{a0}"]) else "")
    }
  }

  signed(due: 10, address: text + " ".repeat(rng.below(3))).contract.identity()
}

test "two addresses match just when they differ in nothing but case and spare spaces" (seed: u32) {
  addresses = [
    "1 ash st", "1 ash street", "1 ash st.", "1 ashst", "11 ash st", "1 1 ash st", "1/1 ash st",
    "ash st 1", "1 rue émile", "1 rue emile",
  ]
  var rng = random.new(seed)
  for one in addresses {
    for other in addresses {
      expect (typed(one, edit rng) == typed(other, edit rng)) == (one == other)
    }
  }
}
