// The controls that change how the moon is shown, and not the moon itself.
import ../moon/recipe { last_age }
import ../paint/lens { Lens }
import ../state/viewing
import ./forces { Slider }

pub view Looks() {
  <section class="stack looks" aria-label="Looks">
    <div class="segmented" role="group" aria-label="Colors">
      for lens in Lens.all {
        <button aria-pressed={lens == viewing.lens} on.click={viewing.set_lens(lens)}>
          {lens.label}
        </button>
      }
    </div>
    match viewing.lens {
      :natural => <Slider
        label="Sun on the portrait"
        least={-140}
        most={140}
        amount={viewing.sun}
        reading={describe_sun(viewing.sun)}
        on.slide={viewing.set_sun(value)}
      />
      :ages => <Key from="Age 1" to="Age {last_age}" hint="The original shell is dark gray."/>
      :strain => <Key from="Holds" to="Can break" hint="White marks point along the stretch."/>
    }
  </section>
}

view Key(from: Str, to: Str, hint: Str) {
  <div class="key key-{viewing.lens.name}">
    <span>{from}</span>
    <span>{to}</span>
    <small class="muted">{hint}</small>
  </div>
}

fn describe_sun(degrees: Int) -> Text {
  if degrees == 0 { return "behind you" }
  "{degrees.abs()}° {if degrees < 0 { "left" } else { "right" }}"
}
