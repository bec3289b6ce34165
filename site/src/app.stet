// A puzzle in which a flea hops at random, and its footprints draw a fractal.
import site
import widgets/tabs
import widgets/toasts
import ./state/desk
import ./views/commands
import ./views/controls { Controls }
import ./views/hand { Hand }
import ./views/help { Help }
import ./views/report { Report }
import ./views/request { Request }
import ./views/sharing { BrowserCopier, Copier }
import ./views/sheet { Sheet }
import ./views/shelf { Shelf }
import ./views/sketchbook { SketchNote }

with Copier = BrowserCopier {}

const config = site.Config { base: "./" }

task explain_broken_link {
  if desk.is_link_broken {
    toasts.show(
      "That link isn't a puzzle. It may have been cut short.",
      kind: :warning,
      duration: 0s,
    )
  }
}

view Page() {
  <div class="page light" on.keydown={commands.press(event)}>
    <header class="masthead">
      <hgroup>
        <h1>"Instructions for a Flea"</h1>
        <p>"You write the cards. It picks at random."</p>
      </hgroup>
      <Help/>
      <Shelf/>
    </header>
    <main>
      <tabs.Panel id="plates" class="desk">
        if desk.leaf.note() is some(note) {
          <Request key={desk.leaf} note={note}/>
        } else {
          <SketchNote/>
        }
        <section class="stage" aria-label="The flea's sheet">
          <Sheet/>
          <Controls/>
        </section>
        <Report/>
        <Hand/>
      </tabs.Panel>
    </main>
    <toasts.ToastList/>
  </div>
}
