// A puzzle in which a flea hops at random, and its footprints draw a fractal.
import widgets/tabs
import ./state/desk
import ./views/controls { Controls }
import ./views/hand { Hand }
import ./views/request { Request }
import ./views/sheet { Sheet }
import ./views/shelf { Shelf }
import ./views/sketchbook { SketchNote }

view Page() {
  <div class="page light">
    <header class="masthead">
      <hgroup>
        <h1>"Instructions for a Flea"</h1>
        <p>"You write the cards. It picks at random."</p>
      </hgroup>
      <Shelf/>
    </header>
    <main>
      <tabs.Panel id="plates" class="desk">
        match desk.leaf {
          :plate(plate) => <Request plate={plate}/>
          :sketchbook => <SketchNote/>
        }
        <section class="stage" aria-label="The flea's sheet">
          <Sheet/>
          <Controls/>
        </section>
        <Hand/>
      </tabs.Panel>
    </main>
  </div>
}
