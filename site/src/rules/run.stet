// One outing of the flea: the cards that it chose, and where each one put it.
import random { Rng }
import ./deck { Card, Deck, Letter, is_alphabetical, most_cards }
import ./draw { choose, has_choice }
import ./hop { is_in_range }
import ./spot { Spot }

// The flea starts below the middle, clear of the pins that most pictures have there.
pub const start = Spot { x: 440.0, y: 620.0 }

// `card` is the position in the deck of the card that made this footprint.
pub data Footprint { spot: Spot, card: Size }

// The flea has always chosen its `next` card already, so that it can be drawn in the air.
pub type Run {
  pub readonly cards: List<Card>,
  pub readonly footprints: List<Footprint>,
  pub readonly counts: List<Int>,
  pub readonly next: Size,
  rng: Rng,
}
  // No two cards share a letter, so a count that's looked up by letter is that card's alone.
  claim is_alphabetical(@cards) and @cards.size <= most_cards
  // The flea can never be stuck.
  claim every card in @cards { has_choice(@cards, card.bans) }
  // No card ever comes straight after one that bans it.
  claim @next < @cards.size and (every print in @footprints { print.card < @cards.size })
  claim every i in 1..@footprints.size {
    not @cards[@footprints[i - 1].card].bans.has(@cards[@footprints[i].card].letter)
  }
  claim if @footprints.last() is some(last) { not @cards[last.card].bans.has(@cards[@next].letter) }
  // Each card's count is the number of its footprints, and the counts add up to the hops made.
  claim @counts.size == @cards.size
  claim every card in 0..@cards.size { @counts[card] == @footprints.count(it => it.card == card) }
  claim @counts.sum() == @footprints.size
  // Each footprint is where its card carries the one before.
  claim every i in 0..@footprints.size { is_carried(@cards, @footprints, i) }
  // The flea stays where hops are proved to shrink distances.
  claim every print in @footprints { is_in_range(print.spot) }

spec fn is_carried(cards: [Card], footprints: [Footprint], index: Int) -> Bool {
  from = if index == 0 { start } else { footprints[index - 1].spot }
  identical(footprints[index].spot, cards[footprints[index].card].hop().carry(from))
}

// Returns none if the deck has a dead end.
pub fn Run.of(deck: Deck, seed: Int) -> Run? {
  claim (result is none) == (any card in deck.cards {
    every next in deck.cards { card.bans.has(next.letter) }
  })

  claim if result is some(run) { run.cards == deck.cards and run.footprints.is_empty() }

  if not deck.dead_ends().is_empty() { return none }
  var rng = random.new(seed)
  next = choose(deck.cards, [], edit rng)
  Run { cards: deck.cards, footprints: [], counts: List.filled(deck.cards.size, 0), next, rng }
}

// A run whose first card isn't left to chance. No ban comes before it, so it could be any of them.
pub fn Run.opening_with(deck: Deck, first: Size, seed: Int) -> Run? {
  require first < deck.cards.size
  claim (result is none) == not deck.dead_ends().is_empty()
  claim if result is some(run) {
    run.cards == deck.cards and run.footprints.is_empty() and run.next == first
  }

  run = try Run.of(deck, seed)
  Run { ..run, next: first }
}

pub fn Run.hops(self) -> Size { @footprints.size }

// Where the flea stood before the hop with this index.
pub fn Run.spot_before(self, index: Size) -> Spot {
  require index <= @footprints.size

  if index == 0 { start } else { @footprints[index - 1].spot }
}

pub fn Run.spot(self) -> Spot { @spot_before(@footprints.size) }

pub fn Run.next_card(self) -> read Card { @cards[@next] }

// Whether the flea's last card kept it from drawing this one next.
pub fn Run.is_barred(self, letter: Letter) -> Bool {
  claim result == (@footprints.last() is some(last) and @cards[last.card].bans.has(letter))
  claim if result { letter != @cards[@next].letter }

  @footprints.last() is some(last) and not @cards[last.card].allows(letter)
}

// Puts the card with this letter in place of the one that the flea has drawn. Returns false if
// there's no such card, or the flea's last card forbids it.
pub fn Run.pick(edit self, letter: Letter) -> Bool {
  claim result == ((any card in @cards { card.letter == letter }) and not @is_barred(letter))
  claim if result { @next_card().letter == letter } else { identical(self, old self) }

  // No footprint or count changes, and no random number is used up.
  claim identical(self, Run { ..old self, next: @next })

  at = @cards.find_where(card => card.letter == letter) else return false
  if @is_barred(letter) { return false }
  @next = at
  true
}

// The count that's shown on the card with this letter.
pub fn Run.count_of(self, letter: Letter) -> Int {
  claim result == @footprints.count(print => @cards[print.card].letter == letter)
  claim every at, card in @cards {
    if card.letter == letter { result == @counts[at] }
  }

  if @cards.find_where(card => card.letter == letter) is some(at) { @counts[at] } else { 0 }
}

// The counts on the cards add up exactly to the hops made.
pub proof fn shown_counts_add_up(run: Run) {
  claim run.cards.sum(card => run.count_of(card.letter)) == run.hops()
}

pub fn Run.hop(edit self) {
  claim identical(@cards, old @cards)
  claim identical(
    @footprints,
    old @footprints + [Footprint { spot: old @cards[@next].hop().carry(@spot()), card: old @next }],
  )

  card = @next
  (leap, from) = (@cards[card].hop(), @spot())
  proof hop.stays_in_range(leap, from)
  @footprints.push(Footprint { spot: leap.carry(from), card })
  @counts[card] += 1
  @next = choose(@cards, @cards[card].bans, edit @rng)
}

pub fn Run.hop_until(edit self, hops: Size) {
  claim never panics
  claim @footprints.size == max(hops, old @footprints.size)
  claim identical(@cards, old @cards)
  claim identical(@footprints[..old @footprints.size], old @footprints)

  // The card that's shown as drawn is the one that's played.
  claim if hops > old @footprints.size {
    identical(@cards[@footprints[old @footprints.size].card], old @next_card())
  }

  claim if hops <= old @footprints.size { identical(self, old self) }

  while @footprints.size < hops { @hop() }
}

// Wherever else the flea might have stood, each hop that it made left it closer to where it would
// then have landed. So the dust forgets where it began.
pub proof fn every_hop_made_shrinks(run: Run, index: Size, other: Spot) {
  require index < run.footprints.size, is_in_range(other)

  spec print = run.footprints[index]
  claim print.spot.squared_distance(run.cards[print.card].hop().carry(other))
    <= 0.82 * run.spot_before(index).squared_distance(other) + 0.01

  hop.shrinks_distances(run.cards[print.card].hop(), run.spot_before(index), other)
}

// A picked hop is a real hop. It leaves one footprint, where the picked card carries the flea, and
// adds one to that card's count and to no other.
pub proof fn picked_hop_is_real(before: Run, card: Card) {
  require before.cards.has(card), not before.is_barred(card.letter)

  spec after = after_playing(before, card.letter)
  claim after.hops() == before.hops() + 1
  claim identical(after.footprints[..before.hops()], before.footprints)
  claim after.cards[after.footprints[before.hops()].card] == card
  claim identical(after.spot(), card.hop().carry(before.spot()))
  claim every letter: Letter {
    after.count_of(letter) == before.count_of(letter) + if letter == card.letter { 1 } else { 0 }
  }
}

fn after_playing(before: Run, letter: Letter) -> Run {
  var run = before
  if run.pick(letter) { run.hop_until(run.hops() + 1) }
  run
}
