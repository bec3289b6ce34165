// Comparing the flea's dust with the picture that was asked for.
import ./deck { Deck }
import ./run { Footprint, Run }
import ./spot { Spot }
import ./stencil { Stencil, is_close_to_any }

pub const hops_in_a_run = 40_000

// The flea may start far from the picture. Each hop shrinks that gap, so its first few aren't
// judged.
pub const warm_up_hops = 40

// Both scores have to reach this, in thousandths.
pub const pass_mark = 995

// A picture to aim for. It's the dust of another flea, which had the right cards.
pub type Target { pub readonly spots: List<Spot>, stencil: Stencil }

// Returns none if the deck has a dead end.
pub fn Target.of(deck: Deck) -> Target? {
  claim (result is none) == not deck.dead_ends().is_empty()

  // It shows 40,000 of that flea's footprints, and covers just what's within one square of any.
  claim if result is some(target) {
    dust_of(deck, 160_000) is some(dust)
      and identical(target.spots, dust[..40_000])
      and (every probe: Spot { target.covers(probe) == is_close_to_any(probe, dust, 1) })
  }

  // The other flea hops for longer, so that it finds the rare corners that ours might.
  spots = try dust_of(deck, 4 * hops_in_a_run)
  Target { stencil: Stencil(spots, 1), spots: spots[..hops_in_a_run] }
}

pub fn Target.covers(self, spot: Spot) -> Bool { @stencil.covers(spot) }

const reference_seed = 0

// A run that's the same each time. Both a target and the tracing's rehearsal (collage.stet) have to
// come from it: then the right cards retrace the target's own footprints, and so a short rehearsal
// comes near every spot that's traced.
pub fn reference_run(deck: Deck, hops: Size) -> Run? {
  claim (result is none) == not deck.dead_ends().is_empty()
  claim if result is some(run) { run.cards == deck.cards and run.hops() == hops }

  var run = try Run.of(deck, reference_seed)
  run.hop_until(hops)
  run
}

// What a deck draws in this many hops, less the warm-up. It's the same each time.
pub fn dust_of(deck: Deck, hops: Size) -> List<Spot>? {
  claim (result is none) == not deck.dead_ends().is_empty()
  claim if result is some(spots) {
    any run: Run {
      run.cards == deck.cards and run.hops() == hops and identical(spots, settled_spots(run))
    }
  }

  claim if result is some(spots) { spots.size == max(hops - 40, 0) }

  settled_spots(try reference_run(deck, hops))
}

// The footprints that come after the warm-up.
pub fn settled_footprints(run: Run) -> [Footprint] {
  run.footprints[min(warm_up_hops, run.hops())..]
}

fn settled_spots(run: Run) -> List<Spot> {
  claim result.size == max(run.footprints.size - 40, 0)
  claim every i, spot in result { identical(spot, run.footprints[i + 40].spot) }

  settled_footprints(run).map(print => print.spot)
}

// `strays` has the indexes of the footprints that are off the target, and `missed` has the spots of
// the target that no footprint came near. They're out of `judged` and `wanted`.
pub data Verdict { strays: List<Size>, judged: Size, missed: List<Spot>, wanted: Size }
  where strays.size <= judged and missed.size <= wanted

pub fn Target.judge(self, run: Run) -> Verdict {
  claim every i in 0..run.footprints.size {
    result.strays.has(i) == (i >= 40 and not @covers(run.footprints[i].spot))
  }

  // Each stray is a footprint, and is listed once, in order.
  claim every i in result.strays { i < run.footprints.size }
  claim every i in 1..result.strays.size { result.strays[i - 1] < result.strays[i] }
  claim result.judged == max(run.footprints.size - 40, 0) and result.wanted == @spots.size

  // The gaps are the target's spots that have no judged footprint within two squares.
  spec dust = settled_spots(run)
  claim result.missed.size == @spots.count(spot => not is_close_to_any(spot, dust, 2))
  claim every spot in result.missed {
    not is_close_to_any(spot, dust, 2) and (any wanted in @spots { identical(wanted, spot) })
  }

  var strays = List<Size>()
  for i, print in run.footprints {
    if i >= warm_up_hops and not @stencil.covers(print.spot) { strays.push(i) }
  }

  settled = settled_spots(run)

  // Our dust is thinner than the target's, so each footprint is allowed to reach further.
  inked = Stencil(settled, 2)
  prove every spot in @spots { inked.covers(spot) == is_close_to_any(spot, dust, 2) }
  missed = @spots.filter(spot => not inked.covers(spot))
  Verdict { strays, judged: settled.size, missed, wanted: @spots.size }
}

// The thousandths of the footprints that are on the target.
pub fn Verdict.accuracy(self) -> Int {
  claim is_score(result, @strays.size, @judged)

  thousandths(@judged - @strays.size, @judged)
}

// The thousandths of the target that have a footprint on them.
pub fn Verdict.coverage(self) -> Int {
  claim is_score(result, @missed.size, @wanted)

  thousandths(@wanted - @missed.size, @wanted)
}

// A score is the thousandths that are right, rounded down. It's full only if nothing is wrong.
spec fn is_score(score: Int, wrong: Int, whole: Int) -> Bool {
  if whole == 0 { return score == 0 }
  score * whole <= 1000 * (whole - wrong) < (score + 1) * whole and (score == 1000) == (wrong == 0)
}

pub fn Verdict.is_match(self) -> Bool {
  // At most one footprint in 200 strays, and at most one spot in 200 is missed. The number is
  // written out, so that it checks the pass mark.
  claim result
    == (@judged > 0
      and 200 * @strays.size <= @judged
      and @wanted > 0
      and 200 * @missed.size <= @wanted)

  @accuracy() >= pass_mark and @coverage() >= pass_mark
}

// This rounds down, so that a score is never 100% while anything is wrong.
fn thousandths(part: Int, whole: Size) -> Int {
  if whole == 0 { 0 } else { 1000 * part / whole }
}

pub fn as_percent(score: Int) -> Text {
  if score % 10 == 0 { "{score / 10}%" } else { "{score / 10}.{score % 10}%" }
}
