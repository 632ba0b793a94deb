// The names and histories that a band is dressed in. No rule depends on them.
import random { Rng }
import ./arena { Purpose }
import ./band { Member, band_size }

const band_names: List<Text> = [
  "The Velvet Verdicts",
  "Glass Harbour",
  "The Late Apologies",
  "Neon Alimony",
  "Paper Tigress",
  "The Amicable Splits",
  "Static Cathedral",
  "Midnight Invoice",
  "The Sore Winners",
  "Iron Meringue",
]

// No two begin with the same letter, which stands for the musician on the map.
const first_names: List<Text> = [
  "Ada", "Baz", "Cleo", "Dex", "Effie", "Finn", "Gil", "Hattie", "Juno", "Kit", "Lola", "Mick",
  "Nico", "Pearl", "Rita", "Sid", "Tam", "Vic", "Wren", "Zed",
]

pub const instruments: [Str; band_size] = ["vocals", "guitar", "bass", "drums", "keys"]

// Each side of a feud accuses the other of `charge`. The truth comes out when they make peace.
pub table Grudge | subject: Str      | charge: Str                                | truth: Str {
  van            | "the van"         | "sold the van with my gear still in it"    | "the van was towed"
  hit            | "the big hit"     | "took the credit for my chorus"            | "they both stole it from an advert"
  wedding        | "the wedding"     | "never came to my wedding"                 | "they got married on the same day"
  memoir         | "the memoir"      | "called me 'adequate' in print"            | "they had the same ghostwriter"
  cover          | "the album cover" | "had me cropped off the album cover"       | "the printer did it, to both"
  oslo           | "Oslo"            | "left me at a petrol station outside Oslo" | "each was waiting at another pump"
  mix            | "the live album"  | "turned me down in the mix"                | "neither of them was plugged in"
  jacket         | "the jacket"      | "stole my lucky jacket"                    | "there were always two jackets"
  iguana         | "the iguana"      | "lost my iguana in Lisbon"                 | "it's alive, and lives with the promoter"
  letter         | "the letter"      | "never answered my letter"                 | "you, their manager, forgot to post both"
  solo           | "the solo"        | "yawned all through my solo"               | "both had mumps"
  hotel          | "the hotel bill"  | "stuck me with the bill for that piano"    | "the hotel charged them both"
}

// `grudges` has one for each pair, though only those who start with a feud use theirs.
pub type Cast {
  pub readonly band_name: Text,
  pub readonly names: List<Text>,
  grudges: List<Grudge>,
}

pub fn Cast.generate(edit rng: Rng) -> Cast {
  Cast {
    band_name: band_names[rng.below(band_names.size)],
    names: rng.sample(first_names, band_size),
    grudges: rng.sample(Grudge.all, band_size * (band_size - 1) / 2),
  }
}

pub fn Cast.grudge(self, a: Member, b: Member) -> Grudge {
  require a != b

  (low, high) = (min(a, b), max(a, b))
  @grudges[high * (high - 1) / 2 + low]
}

pub fn Cast.initial(self, member: Member) -> Str { @names[member].first_bytes(1) }

pub fn Cast.room_name(self, purpose: Purpose) -> Text {
  match purpose {
    :dressing(member) => "{@names[member]}'s room"
    :haunt(haunt) => haunt.title
    :hall(hall) => hall.title
  }
}

test "no two names share an initial" {
  expect Set.of(first_names.map(name => name[0])).size == first_names.size
}

test "each pair has its own grudge, which is the same from both sides" (seed: u32) {
  var rng = random.new(seed), seen = Set<Grudge>()
  cast = Cast.generate(edit rng)
  for a in 0..band_size {
    for b in 0..a {
      expect cast.grudge(a, b) == cast.grudge(b, a)
      seen.add(cast.grudge(a, b))
    }
  }

  expect seen.size == 10
}
