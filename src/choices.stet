// The choices that accountants make by hand, and which of them count. A line is named here by its
// position among the lines that are being paired.
import ./entries { Entry, Side }
import ./money { Thousandths }
import ./netting
import ./references { Key }

pub type Choices {
  own: List<Key>,           // each line's own reference
  counted: Map<Size, Key>,  // what stands in for it, for each line whose choice counts
}

// A line's `pair_with` only counts while the sister has that reference, so nobody can use it to
// merge their own documents and net off their differences.
pub fn Choices.new(lines: [Entry]) -> Choices {
  claim result.is_for(lines)

  var choices = Choices { own: own_keys(lines), counted: Map() }
  if lines.all(line => line.pair_with is none) { return choices }

  // The buyer goes first and the seller follows, so lines that choose each other end up together.
  billed = choices.keys_of_sales(lines)
  for at, line in lines {
    if line.side != :purchase { continue }
    chosen = references.key(line.pair_with else continue)
    if billed.has(chosen) { choices.counted[at] = chosen }
  }

  choices.follow_purchases(lines, staying: Set())

  // A purchase's choice doesn't count if that has left no sale under the reference that it names.
  // No sale has followed such a purchase, or it would be there.
  sold = choices.keys_of_sales(lines)
  before = choices.counted.size
  choices.counted.retain((_, key) => sold.has(key))
  if choices.counted.size == before { return choices }

  // Those purchases are back under their own references, where a sale that had nowhere to go can
  // join them. One that a purchase has chosen stays, so that no purchase is left without a sale.
  staying = choices.counted.filter_map((at, key) => if lines[at].side == :purchase {
    copy key
  } else {
    none
  })

  choices.follow_purchases(lines, Set.of(staying))
  choices
}

// Months of lines may share a long reference, so each is only read once.
fn own_keys(lines: [Entry]) -> List<Key> {
  claim result.size == lines.size
  claim every at, line in lines { result[at] == references.key(line.reference) }

  var keys = List<Key>(), first_with = Map<Str, Size>()
  for at, line in lines {
    invariant keys.size == at
    invariant every reference, first in first_with {
      first < at and lines[first].reference == reference
    }

    first = first_with.get_or_insert(line.reference, at)
    keys.push(if first == at { references.key(line.reference) } else { copy keys[first] })
  }

  keys
}

fn Choices.keys_of_sales(self, lines: [Entry]) -> Set<Key> {
  var keys = Set<Key>()
  for at, line in lines {
    if line.side == :sale { keys.add(@key(at)) }
  }

  keys
}

// Applies each sale's choice that doesn't count yet, unless its own reference is in `staying`.
fn Choices.follow_purchases(edit self, lines: [Entry], staying: Set<Key>) {
  claim if (old self).is_for(lines) { @is_for(lines) }

  (booked, next_month) = (@places(lines, is_booked: true), @places(lines, is_booked: false))
  for at, line in lines {
    if line.side != :sale or @counted.has(at) or staying.has(@own[at]) { continue }
    chosen = references.key(line.pair_with else continue)
    place = booked.get(chosen) else next_month.get(chosen) else continue
    @counted[at] = place else continue
  }
}

// Returns where the purchases with each reference are. That's the reference itself while any is
// still under it, and none if they've all left for several others.
fn Choices.places(self, lines: [Entry], is_booked: Bool) -> Map<Key, Key?> {
  var places = Map<Key, Key?>()
  for at, line in lines {
    if line.side != :purchase or line.is_booked() != is_booked { continue }
    (own, key) = (@own[at], Text(@key(at)))
    edit place = places.get_or_insert(own, copy key)
    if key == own or place == own { place = own } else if place != key { place = none }
  }

  places
}

// Returns the key that a line is paired under.
pub fn Choices.key(self, at: Size) -> Str { @counted.get(at) else @own[at] }

pub fn Choices.is_counted(self, at: Size) -> Bool { @counted.has(at) }

// Returns true if choices aren't allowed to put these lines in one difference, because opposite
// mistakes could cancel there.
pub fn Choices.is_barred(self, lines: [Entry], together: [Size]) -> Bool {
  claim if @is_for(lines) { result == not @allows(lines, together) }

  by_hand = together.filter(at => @counted.has(at))
  if by_hand.is_empty() { return false }
  if Side.all.all(side => @has_several_references(lines, together, side)) { return true }

  // The month's own lines are also judged by themselves. Otherwise a credit note could cancel a
  // bill in this month's figures, just by being reversed in the next.
  booked = by_hand.filter(at => lines[at].is_booked())
  proof picks_booked(lines, by_hand)
  @has_opposite_totals(lines, by_hand) or @has_opposite_totals(lines, booked)
}

fn Choices.has_several_references(self, lines: [Entry], among: [Size], side: Side) -> Bool {
  claim if @is_for(lines) { result == not @has_one_reference(lines, among, side) }

  ours = among.filter(at => lines[at].side == side)
  ours.any(at => @own[at] != @own[ours[0]])
}

// Returns true if one company's lines among these, added up by their own reference, give both a
// total above zero and a total below zero.
fn Choices.has_opposite_totals(self, lines: [Entry], among: [Size]) -> Bool {
  claim if @is_for(lines) {
    result == any side: Side { netting.has_bill_and_credit(picked(lines, among), side) }
  }

  Side.all.any(side => {
    totals = @totals(lines, among, side)
    totals.any((_, total) => total > 0) and totals.any((_, total) => total < 0)
  })
}

fn Choices.totals(self, lines: [Entry], among: [Size], side: Side) -> Map<Key, Thousandths> {
  claim if @is_for(lines) {
    every key: Key {
      (result.get(key) else 0) == netting.total(picked(lines, among), side, key)
    }
  }

  var totals = Map<Key, Thousandths>()
  for done, at in among {
    invariant if @is_for(lines) {
      every key: Key {
        (totals.get(key) else 0) == netting.total(picked(lines, among[..done]), side, key)
      }
    }

    if lines[at].side == side { totals.get_or_insert(@own[at], 0) += lines[at].amount }
  }

  totals
}

// From now on, these lines are paired as if they had no choices.
pub fn Choices.set_aside(edit self, together: [Size]) {
  claim every at, _ in @counted { (old @counted).has(at) }

  for at in together { _ = @counted.swap_remove(at) }
}

// Setting choices aside sends lines back to their own references, which can bar the choices there,
// and so on down a chain of any length. This follows such chains without pairing all the lines
// again for each link. It only saves time, and sets aside the same choices as that would.
pub fn Choices.follow_chains(edit self, lines: [Entry]) {
  claim if (old self).is_for(lines) { @is_for(lines) }

  if @counted.is_empty() { return }

  // Both companies have a line under each chosen key, so the lines there are a whole match.
  var under = Map.of(@counted.values(), key => (copy key, List<Size>()))
  for at in 0..lines.size {
    if edit under.get(@key(at)) is some(together) { together.push(at) }
  }

  var suspects = under.keys(), returned = Set<(Side, Key)>()
  while suspects.pop() is some(key) {
    if not @is_barred(lines, under.get(key) else continue) { continue }
    barred = under.swap_remove(key) else panic("it was just found")
    @set_aside(barred)

    // A line that has gone back isn't paired by hand, so all it can add to a match is its
    // reference.
    for at in barred {
      edit home = under.get(@own[at]) else continue
      if returned.add((lines[at].side, copy @own[at])) {
        home.push(at)
        suspects.push(copy @own[at])
      }
    }
  }
}

// ## For the claims

// Whether these choices are about those lines, and each one that counts was made on its own line.
pub spec fn Choices.is_for(self, lines: [Entry]) -> Bool {
  @own.size == lines.size
    and (every at, line in lines { @own[at] == references.key(line.reference) })
    and every at, _ in @counted { at < lines.size and lines[at].pair_with is not none }
}

// README.md's rule for pairing by hand.
pub spec fn Choices.allows(self, lines: [Entry], together: [Size]) -> Bool {
  not netting.could_cancel(@by_hand(lines, together))
    and ((every at in together { not @counted.has(at) })
      or @has_one_reference(lines, together, :sale)
      or @has_one_reference(lines, together, :purchase))
}

pub spec fn Choices.by_hand(self, lines: [Entry], together: [Size]) -> [Entry] {
  picked(lines, together.filter(at => @counted.has(at)))
}

spec fn picked(lines: [Entry], among: [Size]) -> [Entry] { among.filter_map(at => lines.get(at)) }

proof fn picks_booked(lines: [Entry], among: [Size]) {
  require every at in among { at < lines.size }
  claim picked(lines, among.filter(at => lines[at].is_booked()))
    == picked(lines, among).filter(line => line.period != :next_month)

  if among.size > 0 { picks_booked(lines, among[..among.size - 1]) }
}

spec fn Choices.has_one_reference(self, lines: [Entry], among: [Size], side: Side) -> Bool {
  every one in among {
    every other in among {
      if lines.get(one)?.side == side and lines.get(other)?.side == side {
        @own.get(one) == @own.get(other)
      }
    }
  }
}
