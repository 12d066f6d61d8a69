// Saving the moon as a picture, and sharing it as a link.
import browser
import icons { Icon }
import widgets/toasts
import ../moon/recipe { last_age }
import ../moon/tally { Tally }
import ../paint/shot { Shot }
import ../state/making
import ../state/playback
import ../state/viewing { Plate }
import ./darkroom { Order, develop, has_every_row, pen_of }
import ./lettering { Caption, add_caption, add_names }

const print_type_size = 40.0

table print_size(plate: Plate) -> (Size, Size) {
  :globe => (2048, 2048)
  :map   => (4096, 2048)
}

// All that goes into a saved file. It's read at the press, since the moon may be changed while it's
// being painted.
data Print { order: Order, caption: Caption?, file_name: Text }

pub view Keepsakes() {
  <section class="keepsakes" aria-label="Keep this moon">
    for plate in Plate.all {
      is_saving = save.running_for(plate)
      <button
        aria-label="Save the {plate.label.lower_ascii()}"
        aria-busy={is_saving}
        on.click={save(plate)}
      >
        <Icon name={icons.download}/>
        {plate.label}
      </button>
    }
    <button class="ghost" on.click={await copy_link()}>
      <Icon name={icons.link}/>"Copy a link to this moon"
    </button>
  </section>
}

action save(plate: Plate) {
  skip if running for plate

  print = print_of(plate)
  match await png_of(print) {
    some(png) => Files.download(File([png], print.file_name, type: "image/png"))
    none => toasts.show("This browser couldn't make the picture.", kind: :error)
  }
}

fn print_of(plate: Plate) -> Print {
  shot = Shot { ..viewing.shot_of(plate), chosen: none }
  (width, height) = print_size(plate)
  time = "{playback.words_before_age} {playback.age}"
  detail = "{time} of {last_age}, with {Tally.of(playback.events).in_words()}"
  Print {
    order: Order { shot, width, height, landmarks: viewing.landmarks, type_size: print_type_size },
    caption: if plate is :globe { Caption { title: making.name, detail } } else { none },
    file_name: "{making.name} {time} {plate.name}.png".lower_ascii().replace(" ", "-"),
  }
}

// This is none if the browser couldn't make all of the picture.
fn png_of(print: Print) -> Blob? {
  order = print.order
  sheet = try await develop(order.shot, order.width, order.height, () => true)
  if print.caption is some(caption) { add_caption(sheet, caption) }
  pen = pen_of(sheet)
  add_names(order, (stamp, x, y) => pen.draw_image(stamp, x, y))

  // A browser makes a PNG even of a sheet that a reset of its graphics has just wiped. The sheet is
  // checked afterward, since a reset can come at any moment.
  png = await sheet.convert_to_blob(type: "image/png") catch _ { return none }
  if has_every_row(sheet) { png } else { none }
}

fn copy_link() {
  link = "{window.location.origin}{window.location.pathname}{making.address}"
  if await Clipboard.write(link) {
    toasts.show("The link is copied.", kind: :success)
  } else {
    toasts.show("This browser wouldn't copy it. The address bar has the link.", kind: :error)
  }
}
