// What the manager has found out about the band.
import ./arena { Haunt }
import ./band { Band, Group, Member, band_size }

pub type Bond = unknown | trust | feud

// What a musician talks about.
pub type Topic = habits | friend(Member) | enemy(Member) | old_times | promise(Haunt) | let_go

pub type Notebook {
  bonds: [[Bool; band_size]; band_size] = [[false; band_size]; band_size],
  habits: [Bool; band_size] = [false; band_size],
}

pub fn Notebook.new() -> Notebook { Notebook {} }

pub fn Notebook.knows_habits(self, member: Member) -> Bool { @habits[member] }

pub fn Notebook.bond(self, band: Band, a: Member, b: Member) -> Bond {
  if not @bonds[a][b] { :unknown } else if band.trusts(a, b) { :trust } else { :feud }
}

pub fn Notebook.note_bond(edit self, a: Member, b: Member) {
  @bonds[a][b] = true
  @bonds[b][a] = true
}

// It's plain to see how people in one room get on.
pub fn Notebook.note_company(edit self, present: Group) {
  for a in 0..band_size {
    for b in 0..a {
      if present.has[a] and present.has[b] { @note_bond(a, b) }
    }
  }
}

// Each chat tells the manager one new thing, for as long as there is one.
pub fn Notebook.chat_with(edit self, band: Band, member: Member) -> Topic {
  claim if result is :friend(other) { band.trusts(member, other) }
  claim if result is :enemy(other) { not band.trusts(member, other) }

  if not @habits[member] {
    @habits[member] = true
    return :habits
  }

  for other in 0..band_size {
    if other != member and not @bonds[member][other] {
      @note_bond(member, other)
      return if band.trusts(member, other) { :friend(other) } else { :enemy(other) }
    }
  }

  :old_times
}

// Those who, as far as the manager knows, could end the feud between `a` and `b`.
pub fn Notebook.go_betweens(self, band: Band, a: Member, b: Member) -> List<Member> {
  // The notebook never suggests a meeting that would be a quarrel.
  claim every friend in result { band.trusts(friend, a) and band.trusts(friend, b) }

  // It suggests everyone whose two friendships are known, and gives away no others.
  claim every friend in 0..band_size {
    result.has(friend)
      == (@bonds[friend][a]
        and @bonds[friend][b]
        and band.trusts(friend, a)
        and band.trusts(friend, b))
  }

  var friends = List<Member>()
  for friend in 0..band_size {
    if @bond(band, friend, a) is :trust and @bond(band, friend, b) is :trust {
      friends.push(friend)
    }
  }

  friends
}

test "five chats tell all that one musician knows, and spare another from repeating it" {
  band = Band.new([0, 1, 2, 3, 4])
  var notebook = Notebook.new()
  topics = List.filled_by(6, _ => notebook.chat_with(band, 1))
  expect topics == [:habits, :friend(0), :friend(2), :enemy(3), :enemy(4), :old_times]
  expect notebook.chat_with(band, 0) == :habits and notebook.chat_with(band, 0) == :enemy(2)
}

test "a go-between is suggested only once both friendships are known" {
  band = Band.new([0, 1, 2, 3, 4])
  var notebook = Notebook.new()
  notebook.note_company(Group.of([0, 1]))
  expect notebook.bond(band, 1, 0) is :trust and notebook.bond(band, 0, 2) is :unknown
  expect notebook.go_betweens(band, 0, 2).is_empty()

  notebook.note_bond(1, 2)
  expect notebook.go_betweens(band, 0, 2) == [1]
}
