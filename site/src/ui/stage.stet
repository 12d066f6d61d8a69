// The large picture, and the gestures that move it.
import browser
import extra/gestures { Motion }
import extra/zoomable/buttons
import widgets/tabs
import widgets/toasts
import ../moon/story { longitude_in_words }
import ../moon/tally { Tally }
import ../paint/pointing { Frame }
import ../paint/projection { Camera, most_zoom }
import ../state/choosing
import ../state/making
import ../state/playback
import ../state/viewing { Plate }
import ./picture { Picture, labeling_on }

pub view Stage() {
  <section
    id="stage"
    class="stage"
    class.unzoomed={viewing.plate is :globe and viewing.camera.zoom == 1.0}
  >
    <tabs.Tabs
      id="plates"
      aria-label="Pictures"
      items={Plate.all}
      selected={viewing.plate}
      on.select={viewing.show_plate(value)}
    >
      view label(plate) { {plate.label} }
    </tabs.Tabs>
    <tabs.Panel id="plates" class="frame">
      <Viewport key={viewing.plate.name} plate={viewing.plate}/>
      if viewing.plate is :map { <Meridians/> }
    </tabs.Panel>
    if viewing.plate is :map {
      <p class="hint">"Drag sideways. The two edges are the same ground."</p>
    } else if viewing.camera == Camera {} {
      <p class="hint">"Drag to turn, and scroll or pinch to zoom."</p>
    }
    <p class="hint for-keys">"Arrows turn, + and - zoom, and Enter picks."</p>
    <hgroup><h2>{making.name}</h2><p>{Tally.of(playback.events).in_words()}</p></hgroup>
    if viewing.plate is :globe {
      <buttons.Buttons
        can_zoom_in={viewing.camera.zoom < most_zoom}
        can_zoom_out={viewing.camera.zoom > 1.0}
        on.zoom={viewing.move_globe(0.0, 0.0, value)}
      />
    } else {
      <label class="names-switch">
        <input
          type="checkbox"
          role="switch"
          checked={viewing.has_names}
          on.change={viewing.show_names(checked)}
        />
        "Crater names"
      </label>
    }
  </section>
}

view Meridians() {
  <p class="meridians">
    for quarter in -2..=2 {
      <span>{longitude_in_words(viewing.map_center + 90.0 * F64(quarter))}</span>
    }
  </p>
}

view Viewport(plate: Plate) {
  var pointers = gestures.Pointers.new()

  <Picture
    id="picture"
    class={plate.name}
    aria-label="{plate.label} of {making.name} in age {playback.age}"
    tabindex="0"
    shot={viewing.shot_of(plate)}
    landmarks={if plate is :map { viewing.landmarks } else { [] }}
    on.pointerdown={if is_plain_press(event) { @pointers.press(event) }}
    on.pointermove={
      if @pointers.move(event) is some(motion) { follow(motion, event.width, event.height) }
    }
    on.pointerup={
      if @pointers.lift(event) { choose_at(event.x, event.y, event.width, event.height) }
    }
    on.pointercancel={@pointers.cancel(event)}
    on.wheel={turn_wheel(event)}
    on.keydown={press_key(event)}
    on.keydown.enter={if plate is :globe { choose_in_middle() }}
  />
}

// Another button, or Ctrl on a Mac, opens the browser's menu, which can swallow the release.
fn is_plain_press(event: PointerEvent) -> Bool { event.button == 0 and not event.ctrl }

// This is the keyboard's click. style.css draws a sight there.
fn choose_in_middle() {
  box = stage_canvas().get_bounding_client_rect()
  choose_at(box.width / 2.0, box.height / 2.0, box.width, box.height)
}

fn choose_at(x: F64, y: F64, width: F64, height: F64) {
  choosing.clear()
  shot = viewing.shot_of(viewing.plate)
  labeling = labeling_on(stage_canvas(), shot, viewing.landmarks)
  frame = Frame { framing: shot.framing, width, height, labeling }
  match frame.target_at(playback.events, x, y) {
    :scar(index) => choosing.choose(index)
    :shell => toasts.show("That's the original shell, older than every scar.", duration: 3s)
    :sky => {}
  }
}

fn stage_canvas() -> HTMLCanvasElement { document.element("canvas#picture") }

fn follow(motion: Motion, width: F64, height: F64) {
  radius = viewing.camera.radius(width, height)
  match viewing.plate {
    :globe => viewing.move_globe(motion.dx / radius, motion.dy / radius, motion.scale)
    :map => viewing.roll_map(360.0 * motion.dx / width)
  }
}

fn turn_wheel(event: PointerEvent) {
  if viewing.plate is :map { return }
  event.prevent_default()
  follow(gestures.wheel(event, always_zooms: true), event.width, event.height)
}

// A key moves by a part of the frame, so any size of frame gives the same turn.
fn press_key(event: KeyEvent) {
  side = 600.0
  motion = gestures.key(event, side, side) else return
  event.prevent_default()
  follow(motion, side, side)
}

// The plate that isn't on the stage. A click swaps the two.
pub view Inset() {
  live other: Plate = if viewing.plate is :globe { :map } else { :globe }

  <button
    class="plain inset"
    aria-label="Enlarge the {@other.label.lower_ascii()}"
    on.click={
      viewing.show_plate(@other)
      Window.scroll_into_view("stage")
    }
  >
    <Picture
      key={@other.name}
      draft_ms={6.0}
      aria-label="Small {@other.label.lower_ascii()}"
      shot={viewing.shot_of(@other)}
    />
  </button>
}
