// A puzzle in which a flea hops at random, and its footprints draw a fractal.
import ./views/controls { Controls }
import ./views/hand { Hand }
import ./views/request { Request }
import ./views/sheet { Sheet }

view Page() {
  <div class="page light">
    <header class="masthead">
      <hgroup>
        <h1>"Instructions for a Flea"</h1>
        <p>"You write the cards. It picks at random."</p>
      </hgroup>
    </header>
    <main class="desk">
      <Request/>
      <section class="stage" aria-label="The flea's sheet">
        <Sheet/>
        <Controls/>
      </section>
      <Hand/>
    </main>
  </div>
}
