// Saving the moon as a picture, and sharing it as a link.
import browser
import icons { Icon }
import widgets/toasts
import ../moon/recipe { last_age }
import ../moon/tally { Tally }
import ../paint/shot { Shot }
import ../state/making
import ../state/playback
import ../state/viewing { Plate }
import ./darkroom { develop, is_whole }
import ./lettering { Lettering, name_stamps }

const print_type_size = 40.0

table print_size(plate: Plate) -> (Size, Size) {
  :globe => (2048, 2048)
  :map   => (4096, 2048)
}

pub view Keepsakes() {
  <section class="keepsakes" aria-label="Keep this moon">
    for plate in Plate.all {
      is_saving = save.running_for(plate)
      <button
        aria-label="Save the {plate.label.lower_ascii()}"
        aria-busy={is_saving}
        on.click={save(plate)}
      >
        <Icon name={icons.download}/>
        {plate.label}
      </button>
    }
    <button class="ghost" on.click={await copy_link()}>
      <Icon name={icons.link}/>"Copy a link to this moon"
    </button>
  </section>
}

action save(plate: Plate) {
  skip if running for plate

  // All of this is read before the wait, since the moon may be changed while it's being painted.
  shot = Shot { ..viewing.shot_of(plate), chosen: none }
  (name, tally, landmarks) = (making.name, Tally.of(playback.events), viewing.landmarks)
  time = if playback.is_partway { "During age {playback.age}" } else { "Age {playback.age}" }
  (width, height) = print_size(plate)

  sheet = await develop(shot, width, height, () => true) else return
  if plate is :globe {
    add_caption(sheet, name, "{time} of {last_age}, with {tally.in_words()}")
  }

  pen = sheet.get_context("2d") else return
  for stamp in name_stamps(landmarks, shot, width, height, print_type_size) {
    pen.draw_image(stamp.sheet, stamp.x, stamp.y)
  }

  png = await png_of(sheet)
    else return toasts.show("This browser couldn't make the picture.", kind: :error)

  file_name = "{name} {time} {plate.name}.png".lower_ascii().replace(" ", "-")
  Files.download(File([png], file_name, type: "image/png"))
}

// A browser makes a PNG even of a sheet that a reset of its graphics has just wiped. The sheet is
// checked afterward, since a reset can come at any moment.
fn png_of(sheet: OffscreenCanvas) -> Blob? {
  png = await sheet.convert_to_blob(type: "image/png") catch _ { return none }
  if is_whole(sheet) { png } else { none }
}

fn add_caption(sheet: OffscreenCanvas, title: Str, detail: Str) {
  pen = sheet.get_context("2d") else return
  pen.shadow_color = "black"
  pen.shadow_blur = 14
  pen.fill_style = "#eef4fa"
  pen.font = "italic 96px Palatino, Georgia, serif"
  Lettering.write(pen, title, 64, sheet.height - 112)
  pen.font = "30px system-ui, sans-serif"
  Lettering.write(pen, detail, 66, sheet.height - 56)
}

fn copy_link() {
  link = "{window.location.origin}{window.location.pathname}{making.address}"
  if await Clipboard.write(link) {
    toasts.show("The link is copied.", kind: :success)
  } else {
    toasts.show("This browser wouldn't copy it. The address bar has the link.", kind: :error)
  }
}
