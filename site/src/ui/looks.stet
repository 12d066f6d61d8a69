// The controls that change how the moon is shown, and not the moon itself.
import ../state/viewing
import ./forces { Slider }

pub view Looks() {
  <section class="stack" aria-label="Looks">
    <Slider
      label="Sun"
      least={-140}
      most={140}
      amount={viewing.sun}
      reading={describe_sun(viewing.sun)}
      on.slide={viewing.set_sun(value)}
    />
  </section>
}

fn describe_sun(degrees: Int) -> Text {
  if degrees == 0 { return "behind you" }
  "{degrees.abs()}° {if degrees < 0 { "left" } else { "right" }}"
}
