// The names and histories that a band is dressed in. No rule depends on them.
import random { Rng }
import ./arena { Purpose }
import ./band { Member, band_size }

const band_names: List<Text> = [
  "The Velvet Verdicts",
  "Glass Harbour",
  "The Late Apologies",
  "Neon Alimony",
  "Paper Tigress",
  "The Amicable Splits",
  "Static Cathedral",
  "Midnight Invoice",
  "The Sore Winners",
  "Iron Meringue",
]

// No two begin with the same letter, which stands for the musician on the map.
const first_names: List<Text> = [
  "Ada", "Baz", "Cleo", "Dex", "Effie", "Finn", "Gil", "Hattie", "Juno", "Kit", "Lola", "Mick",
  "Nico", "Pearl", "Rita", "Sid", "Tam", "Vic", "Wren", "Zed",
]

pub const instruments: [Str; band_size] = ["vocals", "guitar", "bass", "drums", "keys"]

pub data Cast { band_name: Text, names: List<Text> }

pub fn Cast.generate(edit rng: Rng) -> Cast {
  Cast {
    band_name: band_names[rng.below(band_names.size)],
    names: rng.sample(first_names, band_size),
  }
}

pub fn Cast.initial(self, member: Member) -> Str { @names[member].first_bytes(1) }

pub fn Cast.room_name(self, purpose: Purpose) -> Text {
  match purpose {
    :dressing(member) => "{@names[member]}'s room"
    :haunt(haunt) => haunt.title
    :hall(hall) => hall.title
  }
}

test "no two names share an initial" {
  expect Set.of(first_names.map(name => name[0])).size == first_names.size
}
