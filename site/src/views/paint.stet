// Putting dust on a canvas. Every pen here draws in the sheet's units, whatever its canvas's size.
import browser
import math { tau }
import ../rules/run { Run }
import ../rules/spot { Spot, sheet_size }
import ../rules/verdict { Verdict }

// The width of one grain of dust.
pub const grain = 1.7

pub const black_ink = "#2b2622"

pub fn pen_of(canvas: HTMLCanvasElement) -> CanvasRenderingContext2D? {
  pen = try canvas.get_context("2d")
  scale = F64(canvas.width) / F64(sheet_size)
  pen.set_transform(scale, 0, 0, scale, 0, 0)
  pen
}

pub fn wipe(pen: CanvasRenderingContext2D) { pen.clear_rect(0, 0, sheet_size, sheet_size) }

pub fn dots(pen: CanvasRenderingContext2D, spots: [Spot], ink: Str, width: F64) {
  pen.fill_style = ink
  for spot in spots {
    pen.fill_rect(spot.x - width / 2.0, spot.y - width / 2.0, width, width)
  }
}

// Paints the footprints from index `first` on, each in its card's ink.
pub fn footprints(pen: CanvasRenderingContext2D, run: Run, first: Size) {
  for position, card in run.cards {
    spots = run.footprints[first..].filter(it => it.card == position).map(it => it.spot)
    dots(pen, spots, card.letter.ink, grain)
  }
}

// A grain of dust is too small to follow, so the flea's feet start out wet and leave blots.
pub fn blots(pen: CanvasRenderingContext2D, run: Run, first: Size) {
  for index in first..min(run.hops(), 1500) {
    print = run.footprints[index]
    pen.fill_style = run.cards[print.card].letter.ink
    pen.begin_path()
    pen.arc(print.spot.x, print.spot.y, 1.0 + 4.5 / (1.0 + F64(index) / 90.0), 0, tau)
    pen.fill()
  }
}

// Paints a run that missed: gaps in highlighter, good footprints in black, and strays in red. Those
// strays that aren't in `stressed` are pale.
pub fn marked(pen: CanvasRenderingContext2D, run: Run, verdict: Verdict, stressed: [Size]) {
  dots(pen, verdict.missed, "#f8dc73", 5.0)

  is_stray = Set.of(verdict.strays)
  others = List.filled_by(run.hops(), index => Size(index)).filter(index => not is_stray.has(index))
  dots(pen, spots_at(run, others), black_ink, grain)
  if stressed.size < verdict.strays.size {
    dots(pen, spots_at(run, verdict.strays), "#eab9ae", grain)
  }

  // A handful of strays would be lost among thousands of grains, unless they were larger.
  dots(pen, spots_at(run, stressed), "#d0211c", if stressed.size < 500 { 4.0 } else { 2.0 })
}

fn spots_at(run: Run, indexes: [Size]) -> List<Spot> {
  indexes.map(index => run.footprints[index].spot)
}

// A picture that never changes. Give it a key to show another.
pub view Engraving(spots: [Spot], pixels: Int, width: F64, ...canvas) {
  <canvas
    width={pixels}
    height={pixels}
    on.mount={if pen_of(element) is some(pen) { dots(pen, spots, black_ink, width) }}
    ...
  ></canvas>
}
