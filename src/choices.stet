// The choices that accountants make by hand, and which of them count. A line is named here by its
// position among the lines that are being paired.
import ./entries { Entry, Side }
import ./money { Thousandths }
import ./netting
import ./references { Key }

pub type Choices {
  own: List<Key>,           // each line's own reference
  counted: Map<Size, Key>,  // what stands in for it, for each line whose choice counts
}

// Takes the first four of README.md's steps for choices. The fifth is barring, which needs the
// finished matches, so `pairing.pair` takes that.
pub fn Choices.new(lines: [Entry]) -> Choices {
  claim result.is_for(lines)

  var choices = Choices { own: own_keys(lines), counted: Map() }
  if lines.all(line => line.pair_with is none) { return choices }

  choices.move_purchases(lines)
  stranded = choices.move_sales(lines)
  choices.return_lone_purchases(lines)
  choices.join_returned_purchases(lines, stranded)
  choices
}

// Months of lines may share a long reference, so each is only read once.
fn own_keys(lines: [Entry]) -> List<Key> {
  claim result.size == lines.size
  claim every at, line in lines { result[at] == references.key(line.reference) }

  var keys = List<Key>(), first_with = Map<Str, Size>()
  for at, line in lines {
    invariant every reference, first in first_with {
      first < at and lines[first].reference == reference
    }

    first = first_with.get_or_insert(line.reference, at)
    keys.push(if first == at { references.key(line.reference) } else { copy keys[first] })
  }

  keys
}

// A purchase goes to the reference that it names. The seller has to have that, so nobody can use a
// choice to merge their own documents and net off their differences.
fn Choices.move_purchases(edit self, lines: [Entry]) {
  claim if (old self).is_for(lines) { @is_for(lines) }

  billed = @keys_of_sales(lines)
  for at, line in lines {
    if line.side != :purchase { continue }
    chosen = references.key(line.pair_with else continue)
    if billed.has(chosen) { @counted[at] = chosen }
  }
}

// A sale goes to where the purchases that it names now are, so lines that choose each other end up
// together. Returns the stranded sales, whose purchases have scattered.
fn Choices.move_sales(edit self, lines: [Entry]) -> List<Size> {
  claim if (old self).is_for(lines) { @is_for(lines) }

  places = @places(lines)
  var stranded = List<Size>()
  for at, line in lines {
    if line.side != :sale { continue }
    chosen = references.key(line.pair_with else continue)
    place = places.get(chosen) else continue
    match place {
      :at_home => @counted[at] = chosen
      :moved_to(key) => @counted[at] = key
      :scattered => stranded.push(at)
    }
  }

  stranded
}

// A purchase goes back to its own reference if no sale is left under the one that it chose. No sale
// has followed such a purchase, or it would be there.
fn Choices.return_lone_purchases(edit self, lines: [Entry]) {
  claim if (old self).is_for(lines) { @is_for(lines) }

  sold = @keys_of_sales(lines)
  @counted.retain((_, key) => sold.has(key))
}

// A stranded sale joins one of its purchases that has gone back. But a sale that a purchase has
// chosen stays where it is, or that purchase would be left alone.
fn Choices.join_returned_purchases(edit self, lines: [Entry], stranded: [Size]) {
  claim if (old self).is_for(lines) { @is_for(lines) }

  if stranded.is_empty() { return }

  places = @places(lines)
  var chosen_by_purchases = Set<Key>()
  for at, key in @counted {
    if lines[at].side == :purchase { chosen_by_purchases.add(key) }
  }

  for at in stranded {
    chosen = references.key(lines[at].pair_with else panic("a stranded sale has a choice"))
    if places[chosen] == :at_home and not chosen_by_purchases.has(@own[at]) {
      @counted[at] = chosen
    }
  }
}

fn Choices.keys_of_sales(self, lines: [Entry]) -> Set<Key> {
  var keys = Set<Key>()
  for at, line in lines {
    if line.side == :sale { keys.add(@key(at)) }
  }

  keys
}

// Where the purchases that have one reference are.
type Place =
  | at_home        // At least one is still under that reference.
  | moved_to(Key)  // They've all gone to this one.
  | scattered      // They've all gone, to several.

fn Place.along_with(self, other: Place) -> Place {
  if self == :at_home or other == :at_home { return :at_home }
  if self == other { self } else { :scattered }
}

// Returns a place for each of the buyer's references. Next month's purchases only count if none
// with that reference is booked.
fn Choices.places(self, lines: [Entry]) -> Map<Key, Place> {
  var places = @places_among(lines, is_booked: true)
  for reference, place in @places_among(lines, is_booked: false) {
    if not places.has(reference) { places[reference] = place }
  }

  places
}

fn Choices.places_among(self, lines: [Entry], is_booked: Bool) -> Map<Key, Place> {
  var places = Map<Key, Place>()
  for at, line in lines {
    if line.side != :purchase or line.is_booked() != is_booked { continue }
    place: Place = if @key(at) == @own[at] { :at_home } else { :moved_to(@key(at)) }
    edit all = places.get_or_insert(@own[at], copy place)
    all = all.along_with(place)
  }

  places
}

// Returns the key that a line is paired under.
pub fn Choices.key(self, at: Size) -> Str { @counted.get(at) else @own[at] }

pub fn Choices.is_counted(self, at: Size) -> Bool { @counted.has(at) }

// Returns true if choices aren't allowed to put these lines in one difference, because opposite
// mistakes could cancel there.
pub fn Choices.is_barred(self, lines: [Entry], together: [Size]) -> Bool {
  claim if @is_for(lines) { result == not @allows(lines, together) }

  by_hand = together.filter(at => @counted.has(at))
  if by_hand.is_empty() { return false }
  if Side.all.all(side => @has_several_references(lines, together, side)) { return true }

  // The month's own lines are also judged by themselves. Otherwise a credit note could cancel a
  // bill in this month's figures, just by being reversed in the next.
  booked = by_hand.filter(at => lines[at].is_booked())
  proof picks_booked(lines, by_hand)
  @has_opposite_totals(lines, by_hand) or @has_opposite_totals(lines, booked)
}

fn Choices.has_several_references(self, lines: [Entry], among: [Size], side: Side) -> Bool {
  claim if @is_for(lines) { result == not @has_one_reference(lines, among, side) }

  ours = among.filter(at => lines[at].side == side)
  ours.any(at => @own[at] != @own[ours[0]])
}

// Returns true if one company's lines among these, added up by their own reference, give both a
// total above zero and a total below zero.
fn Choices.has_opposite_totals(self, lines: [Entry], among: [Size]) -> Bool {
  claim if @is_for(lines) {
    result == any side: Side { netting.has_bill_and_credit(picked(lines, among), side) }
  }

  Side.all.any(side => {
    totals = @totals(lines, among, side)
    totals.any((_, total) => total > 0) and totals.any((_, total) => total < 0)
  })
}

fn Choices.totals(self, lines: [Entry], among: [Size], side: Side) -> Map<Key, Thousandths> {
  claim if @is_for(lines) {
    every key: Key {
      (result.get(key) else 0) == netting.total(picked(lines, among), side, key)
    }
  }

  var totals = Map<Key, Thousandths>()
  for done, at in among {
    invariant if @is_for(lines) {
      every key: Key {
        (totals.get(key) else 0) == netting.total(picked(lines, among[..done]), side, key)
      }
    }

    if lines[at].side == side { totals.get_or_insert(@own[at], 0) += lines[at].amount }
  }

  totals
}

// From now on, these lines are paired as if they had no choices.
pub fn Choices.set_aside(edit self, together: [Size]) {
  claim every at, _ in @counted { (old @counted).has(at) }

  for at in together { _ = @counted.swap_remove(at) }
}

// Setting choices aside sends lines back to their own references, which can bar the choices there,
// and so on down a chain of any length. This follows such chains without pairing all the lines
// again for each link. It only saves time, and sets aside the same choices as that would.
pub fn Choices.follow_chains(edit self, lines: [Entry]) {
  claim if (old self).is_for(lines) { @is_for(lines) }

  if @counted.is_empty() { return }

  // Both companies have a line under each chosen key, so the lines there are a whole match.
  var under = Map.of(@counted.values(), key => (copy key, List<Size>()))
  for at in 0..lines.size {
    if edit under.get(@key(at)) is some(together) { together.push(at) }
  }

  var suspects = under.keys(), returned = Set<(Side, Key)>()
  while suspects.pop() is some(key) {
    if not @is_barred(lines, under.get(key) else continue) { continue }
    barred = under.swap_remove(key) else panic("it was just found")
    @set_aside(barred)

    // A line that has gone back isn't paired by hand, so all it can add to a match is its
    // reference.
    for at in barred {
      edit home = under.get(@own[at]) else continue
      if returned.add((lines[at].side, copy @own[at])) {
        home.push(at)
        suspects.push(copy @own[at])
      }
    }
  }
}

// ## For the claims

// Whether these choices are about those lines, and each one that counts was made on its own line.
pub spec fn Choices.is_for(self, lines: [Entry]) -> Bool {
  @own.size == lines.size
    and (every at, line in lines { @own[at] == references.key(line.reference) })
    and every at, _ in @counted { at < lines.size and lines[at].pair_with is not none }
}

// README.md's rule for barring choices.
pub spec fn Choices.allows(self, lines: [Entry], together: [Size]) -> Bool {
  not netting.could_cancel(@by_hand(lines, together))
    and ((every at in together { not @counted.has(at) })
      or @has_one_reference(lines, together, :sale)
      or @has_one_reference(lines, together, :purchase))
}

pub spec fn Choices.by_hand(self, lines: [Entry], together: [Size]) -> [Entry] {
  picked(lines, together.filter(at => @counted.has(at)))
}

spec fn picked(lines: [Entry], among: [Size]) -> [Entry] { among.filter_map(at => lines.get(at)) }

proof fn picks_booked(lines: [Entry], among: [Size]) {
  require every at in among { at < lines.size }
  claim picked(lines, among.filter(at => lines[at].is_booked()))
    == picked(lines, among).filter(line => line.period != :next_month)

  if among.size > 0 { picks_booked(lines, among[..among.size - 1]) }
}

spec fn Choices.has_one_reference(self, lines: [Entry], among: [Size], side: Side) -> Bool {
  every one in among {
    every other in among {
      if lines.get(one)?.side == side and lines.get(other)?.side == side {
        @own.get(one) == @own.get(other)
      }
    }
  }
}
