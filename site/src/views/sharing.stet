// Ways to take a picture away: as a file, or as a puzzle for a friend.
import browser
import icons { Icon }
import widgets/toasts
import ../rules/dare { Flaw }
import ../state/desk

table excuse(flaw: Flaw) -> Str {
  :dead_end       => "One card is a dead end, so the flea can't draw this."
  :off_the_sheet  => "Some footprints fall off the sheet, where nobody could match them. Move the pins inward."
  :unrepeatable   => "These cards can draw a different picture each time, so even they might not match it."
  :already_solved => "Your friend's cards would match this as they're dealt. Make it harder first."
}

// A test can't make the browser's own clipboard refuse, but it can provide this.
pub port Copier {
  put(text: Str) within forever -> copied | refused
}

pub data BrowserCopier {}

pub BrowserCopier is Copier {
  fn put(self, text: Str) -> Copier.put {
    claim (result is :copied) == (Clipboard.write(text) returned true)

    if await Clipboard.write(text) { :copied } else { :refused }
  }
}

pub view DareButton() {
  // If the browser won't copy the link, it's shown to be copied by hand.
  var uncopied: Text? = none

  action copy_link() {
    skip if running

    claim before Copier.put(_) { last dare.flaw_in returned none }
    claim never uses Clipboard.write except [Copier.put]

    if dare.flaw_in(desk.deck) is some(flaw) {
      toasts.show(excuse(flaw), kind: :warning, duration: 8s)
      return
    }

    link = "{window.location.origin}{window.location.pathname}?{dare.query_for(desk.deck)}"
    if await Copier.put(link) is :copied {
      toasts.show(
        "Link copied. Your friend gets the picture and the pins, but not the hops.",
        kind: :success,
      )
    } else {
      @uncopied = link
    }
  }

  <button on.click={copy_link()}><Icon name={icons.send}/>"Dare a friend to match it"</button>
  if @uncopied is some(link) {
    <label>"Copy this link" <input readonly value={link}/></label>
  }
}

action save_picture() {
  skip if running

  name = "flea-{desk.leaf.title().lower_ascii()}.png"
  dust = document.element("canvas#dust")
  paper = OffscreenCanvas(dust.width, dust.height)
  pen = paper.get_context("2d") else return
  pen.fill_style = "#faf4e4"
  pen.fill_rect(0, 0, dust.width, dust.height)
  pen.draw_image(dust, 0, 0)
  Files.download(File([await paper.convert_to_blob()], name, type: "image/png"))
}

pub view SaveButton() {
  <button on.click={save_picture()}><Icon name={icons.download}/>"Save the picture"</button>
}
