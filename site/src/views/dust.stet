// The canvas that holds the footprints.
import browser
import ../state/inquest
import ../state/outing
import ./paint

pub view Dust() {
  var mounted_pen: CanvasRenderingContext2D? = none

  // How many footprints are on the canvas. While the flea hops, only the new ones are painted.
  var painted: Size = 0

  task repaint {
    restart on @mounted_pen, outing.serial, outing.is_finished, inquest.accused?.ending

    pen = @mounted_pen else return
    paint.wipe(pen)
    if outing.run is some(run) and inquest.verdict is some(verdict) and not verdict.is_match() {
      paint.marked(pen, run, verdict, inquest.accused?.strays else verdict.strays)
      return
    }

    @painted = 0
    loop {
      paint_new_footprints(pen)
      await until outing.hops > @painted
    }
  }

  fn paint_new_footprints(pen: CanvasRenderingContext2D) {
    run = outing.run else return
    if not outing.is_finished { paint.blots(pen, run, @painted) }
    paint.footprints(pen, run, @painted)
    @painted = run.hops()
  }

  <canvas
    id="dust"
    width="1200"
    height="1200"
    role="img"
    aria-label="The flea's footprints"
    on.mount={@mounted_pen = paint.pen_of(element)}
  ></canvas>
}
