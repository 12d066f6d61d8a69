// The sliders and presets that make up a recipe.
import icons { Icon }
import ../moon/recipe { Forces, Preset, most_impacts }
import ../moon/tide { ice_strength }
import ../state/making

pub view ForceControls() {
  forces = making.forces

  <section class="stack" aria-label="Forces">
    <Slider
      label="Tidal strain"
      most={100}
      amount={forces.strain}
      reading="{forces.strain} ppm"
      hint={strain_hint(forces)}
      on.slide={making.set_forces(Forces { ..making.forces, strain: value }, slider: "strain")}
    />
    <Slider
      label="Impacts"
      most={most_impacts}
      amount={forces.impacts}
      reading="{forces.impacts} per age"
      hint="Each crater waits for a crack to split it."
      on.slide={making.set_forces(Forces { ..making.forces, impacts: value }, slider: "impacts")}
    />
    <Slider
      label="Shell drift"
      most={40}
      amount={forces.drift}
      reading="{forces.drift}° per age"
      hint="Turns new ice to the tide, and shears it."
      on.slide={making.set_forces(Forces { ..making.forces, drift: value }, slider: "drift")}
    />
    <div class="presets" role="group" aria-label="Presets">
      for preset in Preset.all {
        <button
          class="small"
          aria-pressed={forces == preset.forces()}
          on.click={making.set_forces(preset.forces())}
        >
          {preset.label}
        </button>
      }
    </div>
    <button on.click={making.reseed()}><Icon name={icons.dices}/>"Another moon"</button>
  </section>
}

fn strain_hint(forces: Forces) -> Text {
  if F64(forces.strain) > ice_strength {
    "Ice breaks above {ice_strength} parts per million."
  } else {
    "Too weak: the ice holds up to {ice_strength} ppm."
  }
}

pub view Slider(
  label: Str,
  amount: Int,
  reading: Str,
  most: Int,
  least: Int = 0,
  hint: Str = "",
  on.slide: Int,
) {
  <label class="slider">
    <span>{label}</span>
    <span class="reading">{reading}</span>
    <input
      type="range"
      aria-label={label}
      aria-valuetext={reading}
      min={least}
      max={most}
      value={amount}
      on.input={on.slide(value)}
    />
    if not hint.is_empty() { <small>{hint}</small> }
  </label>
}
