// One crossing of the bridge: the units, the deck beneath them, their wet boots and their marks.
import ./deck { Deck }
import ./footfalls
import ./judges { Card, Judges }
import ./procession { Procession, has_obeyed, is_delivered }
import ./units { Kind, Order, RankSet, Unit, rank_count }

pub type Parade {
  pub readonly procession: Procession,
  pub readonly deck: Deck,
  // For each unit, the ranks that have been in the water.
  pub readonly wet_ranks: List<RankSet>,
  pub readonly clock: Size = 0,
  judges: Judges = Judges.new(),
}
  claim @wet_ranks.size == @procession.units.size
  claim @judges.is_deserved(@procession.units)

pub fn Parade.new(kinds: [Kind]) -> Parade {
  claim every ranks in result.wet_ranks { not ranks.has(true) }
  claim result.judges.is_blank()

  procession = Procession.new(kinds)
  wet_ranks = List.filled(procession.units.size, [false; rank_count])
  Parade { procession, deck: Deck.new(), wet_ranks }
}

// Whether the time, the deck, the boots and the marks are all the same.
pub spec fn Parade.is_same_apart_from_units(self, other: Parade) -> Bool {
  identical(self, Parade { ..other, procession: @procession })
}

// Whether nothing differs but the units' orders.
pub spec fn Parade.is_same_apart_from_orders(self, other: Parade) -> Bool {
  (units, others) = (@procession.units, other.procession.units)
  @is_same_apart_from_units(other) and units.size == others.size and every at, unit in units {
    unit.kind == others[at].kind and unit.front == others[at].front
  }
}

pub fn Parade.command(edit self, at: Size, order: Order) {
  require at < @procession.units.size
  claim is_delivered(order, at, old @procession.units, @procession.units)

  // Giving an order takes no time, and does nothing to the deck, the boots or the marks.
  claim @is_same_apart_from_units(old self)

  @procession.command(at, order)
}

// Plays one tick. The boots are judged last, so that they're judged on what's drawn next.
pub fn Parade.advance(edit self) {
  claim @clock == old @clock + 1
  claim has_obeyed(old @procession.units, @procession.units)
  claim @judges.has_marked(old @judges, old @procession.units, @procession.units)

  // A tick in which nobody moves can't raise either mark. This stays beside the claim above because
  // it's about the card itself, and would catch a slip in the rules for marking.
  claim if every at, unit in @procession.units { unit.front == (old @procession.units)[at].front } {
    @card().tight_ranks == (old self).card().tight_ranks
      and @card().steady_marching <= (old self).card().steady_marching
  }

  // The deck moves once, under the whole weight of every unit where it now stands.
  claim identical(@deck, (old @deck).advanced(footfalls.forces(@procession.units, old @clock)))

  // A rank gets wet exactly when the deck in its column is below the waterline, and never dries.
  claim every at, unit in @procession.units {
    every rank in 0..rank_count {
      @wet_ranks[at][rank]
        == ((old @wet_ranks)[at][rank] or @deck.level(unit.rank_column(rank)) < 0)
    }
  }

  before = copy @procession
  @procession.advance()
  @judges.watch(before, @procession)
  proof judges.stays_deserved(old @judges, @judges, before.units, @procession.units)
  @deck.advance(footfalls.forces(@procession.units, @clock))
  for at, unit in @procession.units { @wet_ranks[at] = after_wading(@wet_ranks[at], unit, @deck) }
  @clock += 1
}

// Returns the parade as `advance` would leave it, since a claim can't call a method that edits.
pub fn Parade.advanced(take self) -> Parade {
  @advance()
  self
}

// The parade as it will be after this many ticks with no orders.
pub spec fn Parade.after(self, ticks: Int) -> Parade {
  if ticks <= 0 { self } else { @after(ticks - 1).advanced() }
}

fn after_wading(take ranks: RankSet, unit: Unit, deck: Deck) -> RankSet {
  for rank in 0..rank_count {
    if deck.is_awash(unit.rank_column(rank)) { ranks[rank] = true }
  }

  ranks
}

// The functions that end in `_by_rule` state how boots are counted, by the numbers in NOTES.md.
// They never run, and the ones that do are proved to agree with them.
spec fn boots_by_rule(kind: Kind, ranks: RankSet) -> Int {
  boots = match kind {
    :band => 12
    :float => 10
    :dancers => 8
  }

  boots * ranks.count_of(true)
}

pub spec fn Parade.wet_boots_by_rule(self) -> Int {
  range_list(0, @wet_ranks.size)
    .sum(at => boots_by_rule(@procession.units[at].kind, @wet_ranks[at]))
}

pub fn Parade.unit_wet_boots(self, at: Size) -> Int {
  require at < @procession.units.size
  claim result == boots_by_rule(@procession.units[at].kind, @wet_ranks[at])

  @procession.units[at].kind.boots_in(@wet_ranks[at])
}

pub fn Parade.wet_boots(self) -> Int {
  claim result == @wet_boots_by_rule()

  @boots_in(@wet_ranks)
}

// Counts the boots in these ranks, given a set of them for each unit.
pub fn Parade.boots_in(self, ranks: [RankSet]) -> Int {
  require ranks.size == @procession.units.size
  claim result
    == range_list(0, ranks.size).sum(at => boots_by_rule(@procession.units[at].kind, ranks[at]))

  var total = 0
  for at, unit in @procession.units { total += unit.kind.boots_in(ranks[at]) }
  total
}

pub proof fn boots_never_dry(before: Parade, after: Parade) {
  require before.advanced() returns _, identical(after, before.advanced())
  claim after.wet_boots_by_rule() >= before.wet_boots_by_rule()

  sum_le(
    range_list(0, after.wet_ranks.size),
    at => boots_by_rule(before.procession.units[at].kind, before.wet_ranks[at]),
    at => boots_by_rule(after.procession.units[at].kind, after.wet_ranks[at]),
  )
}

// Returns the card as it stands, which is final once the procession has crossed.
pub fn Parade.card(self) -> Card {
  // The type of a mark only makes one above 50 a panic. This says that there never is one.
  claim never panics

  claim @judges.has_signed(result, @procession.units.size)
  claim result.wet_boots == @wet_boots_by_rule()

  proof judges.deserved_is_possible(@judges, @procession.units)
  @judges.card(@procession.units.size, @wet_boots())
}
