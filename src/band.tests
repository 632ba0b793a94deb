// Each member trusts the next.
fn in_line() -> Band { Band.new([0, 1, 2, 3, 4]) }

test "friends, or one person alone, have a calm meeting" {
  expect in_line().judge(Group.of([])) == :calm
  expect in_line().judge(Group.of([3])) == :calm
  expect in_line().judge(Group.of([1, 2])) == :calm
}

test "enemies quarrel if they're alone, or if only one of them trusts the third" {
  expect in_line().judge(Group.of([0, 2])) == :quarrel(0, 2)
  expect in_line().judge(Group.of([0, 1, 3])) == :quarrel(0, 3)
}

test "a second feud in the room spoils a peace" {
  expect in_line().judge(Group.of([0, 1, 2])) == :peace(Peace { one: 0, other: 2, go_between: 1 })
  expect in_line().judge(Group.of([0, 1, 2, 3])) is :quarrel(_, _)
}

test "a peace makes a new go-between" {
  var band = in_line()
  expect band.meet(Group.of([0, 2, 3])) is :quarrel(_, _)
  expect band == in_line()
  expect band.meet(Group.of([0, 1, 2])) is :peace(_)
  expect band.meet(Group.of([0, 2, 3])) == :peace(Peace { one: 0, other: 3, go_between: 2 })
  expect band.feuds() == [(0, 4), (1, 3), (1, 4), (2, 4)]
}

fn locked_feuds(band: Band) -> Int {
  band.feuds().count(((a, b)) => not band.chain.any(c => band.trusts(a, c) and band.trusts(b, c)))
}

test "three of a new band's six feuds are locked, and any first peace unlocks one" (seed: u32) {
  var rng = random.new(seed)
  band = Band.generate(edit rng)
  expect band.feuds().size == 6 and locked_feuds(band) == 3
  for at in 0..3 {
    var after = copy band
    expect after.meet(Group.of(band.chain[at..at + 3])) is :peace(_)
    expect locked_feuds(after) < 3
  }
}

test "whatever meetings there have been, each feud that's left takes one more" (
  seed: u32,
  meetings: List<Group>,
) {
  var rng = random.new(seed)
  var band = Band.generate(edit rng)
  for present in meetings { _ = band.meet(present) }

  for peace in band.peace_order() { expect band.meet(peace.group()) is :peace(_) }
  expect band.feuds().is_empty()
}

test "the largest lineup grows from a duo to the whole band" {
  var band = in_line(), sizes: List<Int> = [band.largest_lineup().size]
  for peace in band.peace_order() {
    _ = band.meet(peace.group())
    sizes.push(band.largest_lineup().size)
  }

  expect sizes == [2, 3, 3, 3, 4, 4, 5]
}

test "the largest lineup all trust each other, and no larger group does" (
  seed: u32,
  peaces: Member,
  group: Group,
) {
  var rng = random.new(seed)
  var band = Band.generate(edit rng)
  for peace in band.peace_order().first_items(peaces) { _ = band.meet(peace.group()) }

  lineup = band.largest_lineup()
  expect Set.of(lineup).size == lineup.size and lineup.all(a => lineup.all(b => band.trusts(a, b)))
  if not band.feuds().any(((a, b)) => group.has[a] and group.has[b]) {
    expect group.has.count(is_there => is_there) <= lineup.size
  }
}

test "the largest lineup may leave out any member" {
  left_out: Member = each(0..band_size)
  var chain: [Member; band_size] = [0, 1, 2, 3, 4]
  chain.swap(left_out, 4)
  var band = Band.new(chain)
  for peace in band.peace_order() {
    if peace.other != left_out { _ = band.meet(peace.group()) }
  }

  expect band.largest_lineup() == chain[..4].sorted()
}
