// One crossing of the bridge: the units, the deck beneath them, their wet boots and their marks.
import ./deck { Deck }
import ./footfalls
import ./judges { Card, Judges }
import ./procession { Procession, has_obeyed, is_delivered }
import ./units { Kind, Order, Unit, rank_count }

// Whether each of a unit's ranks has been in the water.
pub type WetRanks = [Bool; rank_count]

pub type Parade {
  pub readonly procession: Procession,
  pub readonly deck: Deck,
  pub readonly wet_ranks: List<WetRanks>,
  pub readonly clock: Size = 0,
  judges: Judges = Judges.new(),
}
  claim @wet_ranks.size == @procession.units.size
  claim @judges.is_deserved(@procession.units)

pub fn Parade.new(kinds: [Kind]) -> Parade {
  claim every ranks in result.wet_ranks { not ranks.has(true) }
  claim result.judges.is_blank()

  procession = Procession.new(kinds)
  wet_ranks = List.filled(procession.units.size, [false; rank_count])
  Parade { procession, deck: Deck.new(), wet_ranks }
}

// Whether the time, the deck, the boots and the marks are all the same.
pub spec fn Parade.is_same_apart_from_units(self, other: Parade) -> Bool {
  identical(self, Parade { ..other, procession: @procession })
}

// Whether nothing differs but the units' orders.
pub spec fn Parade.is_same_apart_from_orders(self, other: Parade) -> Bool {
  (units, others) = (@procession.units, other.procession.units)
  @is_same_apart_from_units(other) and units.size == others.size and every at, unit in units {
    unit.kind == others[at].kind and unit.front == others[at].front
  }
}

pub fn Parade.command(edit self, at: Size, order: Order) {
  require at < @procession.units.size
  claim is_delivered(order, at, old @procession.units, @procession.units)

  // Giving an order takes no time, and does nothing to the deck, the boots or the marks.
  claim identical(self, Parade { ..old self, procession: @procession })

  @procession.command(at, order)
}

// Plays one tick. The boots are judged last, so that they're judged on what's drawn next.
pub fn Parade.advance(edit self) {
  claim has_obeyed(old @procession.units, @procession.units)
  claim @judges.has_marked(old @judges, old @procession.units, @procession.units)

  // A tick in which nobody moves can't raise either mark.
  claim if every at, unit in @procession.units { unit.front == (old @procession.units)[at].front } {
    @card().tight_ranks == (old self).card().tight_ranks
      and @card().steady_marching <= (old self).card().steady_marching
  }

  // The deck moves once, under the whole weight of every unit where it now stands.
  claim identical(@deck, (old @deck).advanced(footfalls.forces(@procession.units, old @clock)))

  // A rank gets wet exactly when the deck in its column is below the waterline, and never dries.
  claim every at, unit in @procession.units {
    every rank in 0..rank_count {
      @wet_ranks[at][rank]
        == ((old @wet_ranks)[at][rank] or @deck.level(unit.rank_column(rank)) < 0)
    }
  }

  before = copy @procession
  @procession.advance()
  @judges.watch(before, @procession)
  proof judges.stays_deserved(old @judges, @judges, before.units, @procession.units)
  @deck.advance(footfalls.forces(@procession.units, @clock))
  for at, unit in @procession.units { @wet_ranks[at] = after_wading(@wet_ranks[at], unit, @deck) }
  @clock += 1
}

// Returns the parade as `advance` would leave it, since a claim can't call a method that edits.
pub fn Parade.advanced(take self) -> Parade {
  @advance()
  self
}

// The parade as it will be after this many ticks with no orders.
pub spec fn Parade.after(self, ticks: Int) -> Parade {
  if ticks <= 0 { self } else { @after(ticks - 1).advanced() }
}

fn after_wading(take ranks: WetRanks, unit: Unit, deck: Deck) -> WetRanks {
  for rank in 0..rank_count {
    if deck.is_awash(unit.rank_column(rank)) { ranks[rank] = true }
  }

  ranks
}

// The boots in a unit's wet ranks, by the numbers in NOTES.md.
spec fn Parade.boots_in_wet_ranks(self, at: Int) -> Int {
  boots = match @procession.units[at].kind {
    :band => 12
    :float => 10
    :dancers => 8
  }

  boots * @wet_ranks[at].count_of(true)
}

pub spec fn Parade.all_wet_boots(self) -> Int {
  range_list(0, @wet_ranks.size).sum(at => @boots_in_wet_ranks(at))
}

pub fn Parade.wet_boots_in(self, at: Size) -> Int {
  require at < @procession.units.size
  claim result == @boots_in_wet_ranks(at)

  @procession.units[at].kind.boots_in_rank() * @wet_ranks[at].count(is_wet => is_wet)
}

pub fn Parade.wet_boots(self) -> Int {
  claim result == @all_wet_boots()

  var total = 0
  for at in 0..@procession.units.size { total += @wet_boots_in(at) }
  total
}

pub proof fn boots_never_dry(before: Parade, after: Parade) {
  require before.advanced() returns _, identical(after, before.advanced())
  claim after.all_wet_boots() >= before.all_wet_boots()

  sum_le(
    range_list(0, after.wet_ranks.size),
    at => before.boots_in_wet_ranks(at),
    at => after.boots_in_wet_ranks(at),
  )
}

// Returns the card as it stands, which is final once the procession has crossed.
pub fn Parade.card(self) -> Card {
  // The type of a mark only makes one above 50 a panic. This says that there never is one.
  claim never panics

  claim @judges.has_signed(result, @procession.units.size)
  claim result.wet_boots == @all_wet_boots()

  proof judges.deserved_is_possible(@judges, @procession.units)
  @judges.card(@procession.units.size, @wet_boots())
}
