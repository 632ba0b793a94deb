// Who trusts whom, and what happens when some of them meet. This module knows nothing about the
// arena or the clock, so a meeting can't depend on either.
import random { Rng }

pub const band_size = 5

pub type Member = Int where 0 <= it < band_size

// Says of each member whether they're there.
pub data Group { has: [Bool; band_size] }

pub fn Group.of(members: [Member]) -> Group {
  claim every member in 0..band_size { result.has[member] == members.has(member) }

  Group { has: [members.has(0), members.has(1), members.has(2), members.has(3), members.has(4)] }
}

// The end of the feud between `one` and `other`.
pub data Peace { one: Member, other: Member, go_between: Member }

pub type Outcome =
  | calm  // There are no enemies in the room.
  | peace(Peace)
  | quarrel(Member, Member)  // These two start it.

// Any two members either trust each other or have a feud. `chain` lists the members so that each
// trusts the next, which is what leaves a way to end every feud.
pub type Band { trust: [[Bool; band_size]; band_size], chain: [Member; band_size] }
  claim every a in 0..band_size {
    @trust[a][a] and every b in 0..band_size { @trust[a][b] == @trust[b][a] }
  }

  claim is_everyone(@chain)
  claim every at in 1..band_size { @trust[@chain[at - 1]][@chain[at]] }

spec fn is_everyone(members: [Member; band_size]) -> Bool {
  every a in 0..band_size {
    every b in 0..a { members[a] != members[b] }
  }
}

// A band in which only neighbors in `chain` trust each other, which leaves six feuds.
pub fn Band.new(chain: [Member; band_size]) -> Band {
  proved require is_everyone(chain)

  var trust = [[false; band_size]; band_size]
  for a in 0..band_size {
    for b in 0..band_size { trust[chain[a]][chain[b]] = (a - b).abs() <= 1 }
  }

  Band { trust, chain }
}

pub fn Band.generate(edit rng: Rng) -> Band {
  var chain: [Member; band_size] = [0, 1, 2, 3, 4]
  for at in 1..band_size { chain.swap(at, rng.below(at + 1)) }

  Band.new(chain)
}

pub fn Band.trusts(self, a: Member, b: Member) -> Bool { @trust[a][b] }

// Each feud is listed once, with the lower member first.
pub fn Band.feuds(self) -> List<(Member, Member)> {
  var feuds = List<(Member, Member)>()
  for a in 0..band_size {
    for b in a + 1..band_size {
      if not @trusts(a, b) { feuds.push((a, b)) }
    }
  }

  feuds
}

spec fn clash(band: Band, present: Group, a: Member, b: Member) -> Bool {
  present.has[a] and present.has[b] and not band.trust[a][b]
}

spec fn vouches(band: Band, present: Group, friend: Member, a: Member, b: Member) -> Bool {
  present.has[friend] and band.trust[friend][a] and band.trust[friend][b]
}

// Theirs is the only feud in the room, and someone is there whom they both trust.
spec fn can_make_peace(band: Band, present: Group, a: Member, b: Member) -> Bool {
  clash(band, present, a, b)
    and (any friend in 0..band_size { vouches(band, present, friend, a, b) })
    and every c in 0..band_size {
      every d in 0..band_size {
        if clash(band, present, c, d) { (c == a and d == b) or (c == b and d == a) }
      }
    }
}

// The first feud in the room, apart from `except`.
fn Band.find_feud(self, present: Group, except: (Member, Member)?) -> (Member, Member)? {
  claim if result is some((a, b)) { a < b and clash(self, present, a, b) and result != except }
  claim if result is none {
    every a in 0..band_size {
      every b in a + 1..band_size {
        if clash(self, present, a, b) { except == some((a, b)) }
      }
    }
  }

  for a in 0..band_size {
    for b in a + 1..band_size {
      is_feud = present.has[a] and present.has[b] and not @trusts(a, b)
      if is_feud and except != some((a, b)) { return (a, b) }
    }
  }

  none
}

// What would happen if exactly these members were in one room. Nobody apologizes while another feud
// is in the room, so a meeting ends one feud at most.
pub fn Band.judge(self, present: Group) -> Outcome {
  claim match result {
    :calm => every a in 0..band_size {
      every b in 0..band_size { not clash(self, present, a, b) }
    }
    :peace(peace) => can_make_peace(self, present, peace.one, peace.other)
      and vouches(self, present, peace.go_between, peace.one, peace.other)
    :quarrel(one, other) => clash(self, present, one, other) and every a in 0..band_size {
      every b in 0..band_size { not can_make_peace(self, present, a, b) }
    }
  }

  (one, other) = @find_feud(present, none) else return :calm
  if @find_feud(present, (one, other)) is not none { return :quarrel(one, other) }
  for go_between in 0..band_size {
    if present.has[go_between] and @trusts(go_between, one) and @trusts(go_between, other) {
      return :peace(Peace { one, other, go_between })
    }
  }

  :quarrel(one, other)
}

// Holds a meeting. This is the only way that a relationship changes.
pub fn Band.meet(edit self, present: Group) -> Outcome {
  claim result == (old self).judge(present)
  claim @chain == old @chain
  claim every a in 0..band_size {
    every b in 0..band_size {
      @trust[a][b] == ((old @trust)[a][b] or can_make_peace(old self, present, a, b))
    }
  }

  // The harm: a meeting never costs a friendship, and two enemies never make up by themselves.
  claim every a in 0..band_size {
    every b in 0..band_size {
      if (old @trust)[a][b] {
        @trust[a][b]
      } else if @trust[a][b] {
        any third in 0..band_size { third != a and third != b and present.has[third] }
      } else {
        true
      }
    }
  }

  outcome = @judge(present)
  if outcome is :peace(peace) {
    @trust[peace.one][peace.other] = true
    @trust[peace.other][peace.one] = true
  }

  outcome
}

pub fn Peace.group(self) -> Group { Group.of([@one, @other, @go_between]) }

spec fn is_reconciled(band: Band) -> Bool {
  every a in 0..band_size {
    every b in 0..band_size { band.trust[a][b] }
  }
}

pub fn Band.is_at_peace(self) -> Bool {
  claim result == is_reconciled(self)

  @trust.all(row => row.all(trusts => trusts))
}

// An order of meetings that ends the feuds that are left. It starts with the enemies who are
// closest in the chain, so that both of a pair trust everyone between them.
pub fn Band.peace_order(self) -> List<Peace> {
  claim terminates
  claim never panics
  claim is_reconciled(after_meetings(self, result))

  var band = self, order = List<Peace>()
  for gap in 2..band_size {
    invariant band == after_meetings(self, order) and band.chain == @chain
    invariant trust_reaches(band, gap, 0)

    for at in 0..band_size - gap {
      invariant band == after_meetings(self, order) and band.chain == @chain
      invariant trust_reaches(band, gap, at)

      peace = Peace { one: @chain[at], other: @chain[at + gap], go_between: @chain[at + 1] }
      if band.trusts(peace.one, peace.other) { continue }
      _ = band.meet(peace.group())
      order.push(peace)
    }
  }

  order
}

// There's trust between all who are less than `gap` apart in the chain, and between the first
// `done` pairs who are exactly that far apart.
spec fn trust_reaches(band: Band, gap: Int, done: Int) -> Bool {
  every a in 0..band_size {
    every b in a..band_size {
      if b - a < gap or (b - a == gap and a < done) { band.trust[band.chain[a]][band.chain[b]] }
    }
  }
}

spec fn after_meetings(band: Band, order: [Peace]) -> Band {
  last = order.last() else return band
  after_meeting(after_meetings(band, order[..order.size - 1]), last.group())
}

pub fn after_meeting(band: Band, present: Group) -> Band {
  var after = band
  _ = after.meet(present)
  after
}

// The most members who can share a room in calm.
pub fn Band.largest_lineup(self) -> List<Member> {
  var largest = List<Member>()
  for choice in 0..1 << band_size {
    var lineup = List<Member>()
    for member in 0..band_size {
      if ((choice >> member) & 1) == 1 { lineup.push(member) }
    }

    if lineup.size > largest.size and @judge(Group.of(lineup)) is :calm { largest = lineup }
  }

  largest
}
