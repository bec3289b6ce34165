import ./deck { Card, Letter }
import ./run { run_of }
import ./spot { Pin }

// Two cards that go half way draw the line between their pins.
pub fn line(from: Pin, to: Pin) -> Deck {
  Deck.of([Card { letter: :a, pin: from }, Card { letter: :b, pin: to }]) else panic("it's a deck")
}

fn across(left: Int, right: Int) -> Deck { line(Pin { x: left, y: 100 }, Pin { x: right, y: 100 }) }

fn judged(deck: Deck, wanted: Deck, hops: Size = 5000) -> Verdict {
  (Target.of(wanted) else panic("it has no dead end")).judge(run_of(deck, hops))
}

test "the same cards match, though the flea starts far from the picture" {
  verdict = judged(across(100, 900), across(100, 900))
  expect (verdict.judged, verdict.accuracy(), verdict.coverage()) == (4960, 1000, 1000)
  expect verdict.is_match()
}

test "half of the picture has no strays, but isn't a match" {
  verdict = judged(across(100, 500), across(100, 900))
  expect verdict.strays == [] and not verdict.is_match()
  expect 495 <= verdict.coverage() <= 520
  expect verdict.missed.all(spot => spot.x > 500.0)
}

test "twice the picture covers it all, but isn't a match" {
  verdict = judged(across(100, 900), across(100, 500))
  expect verdict.missed == [] and not verdict.is_match()
  expect 480 <= verdict.accuracy() <= 530
}

test "a run that's still warming up scores nothing" {
  verdict = judged(across(100, 900), across(100, 900), hops: 40)
  expect (verdict.judged, verdict.accuracy(), verdict.coverage()) == (0, 0, 0)
}

test "scores round down, and 99.5% is enough" {
  one_off = Verdict { strays: [50], judged: 39_960, missed: [], wanted: 10 }
  expect as_percent(one_off.accuracy()) == "99.9%" and as_percent(one_off.coverage()) == "100%"
  expect Verdict { ..one_off, judged: 200 }.is_match()
  expect not Verdict { ..one_off, judged: 199 }.is_match()
}
