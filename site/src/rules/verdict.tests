import ./building { deck_of }
import ./deck { Card, Letter }
import ./fixtures { run_of, target_of }
import ./spot { Pin }

// Two cards that go half way draw the line between their pins.
fn line(from: Pin, to: Pin) -> Deck {
  deck_of([Card { letter: :a, pin: from }, Card { letter: :b, pin: to }])
}

fn across(left: Int, right: Int) -> Deck { line(Pin { x: left, y: 100 }, Pin { x: right, y: 100 }) }

fn judged(deck: Deck, wanted: Deck, hops: Size = 5000) -> Verdict {
  target_of(wanted).judge(run_of(deck, hops))
}

test "the same cards match, though the flea starts far from the picture" {
  verdict = judged(across(100, 900), across(100, 900))
  expect (verdict.judged, verdict.accuracy(), verdict.coverage()) == (4960, 1000, 1000)
  expect verdict.is_match()
}

test "half of the picture has no strays, but isn't a match" {
  verdict = judged(across(100, 500), across(100, 900))
  expect verdict.strays == [] and not verdict.is_match()
  expect 495 <= verdict.coverage() <= 520
  expect verdict.missed.all(spot => spot.x > 500.0)
}

test "twice the picture covers it all, but isn't a match" {
  verdict = judged(across(100, 900), across(100, 500))
  expect verdict.missed == [] and not verdict.is_match()
  expect 480 <= verdict.accuracy() <= 530
}

test "a run that's still warming up scores nothing" {
  verdict = judged(across(100, 900), across(100, 900), hops: 40)
  expect (verdict.judged, verdict.accuracy(), verdict.coverage()) == (0, 0, 0)
}

test "scores round down, and 99.5% is enough" {
  one_off = Verdict { strays: [50], judged: 39_960, missed: [], wanted: 10 }
  expect as_percent(one_off.accuracy()) == "99.9%" and as_percent(one_off.coverage()) == "100%"
  expect Verdict { ..one_off, judged: 200 }.is_match()
  expect not Verdict { ..one_off, judged: 199 }.is_match()
}

test "one gap in 200 is a match, and any more isn't" {
  gaps = List.filled(200, Spot { x: 0.0, y: 0.0 })
  enough = Verdict { strays: [], judged: 39_960, missed: gaps, wanted: 40_000 }
  expect as_percent(enough.coverage()) == "99.5%" and enough.is_match()

  short = Verdict { ..enough, missed: gaps + [gaps[0]] }
  expect as_percent(short.coverage()) == "99.4%" and not short.is_match()
}

test "a line that stops just short of its end has no strays, but isn't a match" {
  // The footprints reach to 891, so 9 units in 800 are bare.
  verdict = judged(across(100, 884), across(100, 900), hops: hops_in_a_run)
  expect verdict.accuracy() == 1000 and 986 <= verdict.coverage() <= 990
  expect not verdict.is_match()
}

test "a line that runs just past its end covers it all, but isn't a match" {
  // The target reaches to 903, so 9 units in 812 stray.
  verdict = judged(across(100, 912), across(100, 900), hops: hops_in_a_run)
  expect verdict.coverage() == 1000 and 986 <= verdict.accuracy() <= 990
  expect not verdict.is_match()
}

test as_percent {
  0    => "0%"
  7    => "0.7%"
  990  => "99%"
  995  => "99.5%"
  1000 => "100%"
}
