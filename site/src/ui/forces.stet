// The sliders and presets that set the selected era's forces.
import ../moon/recipe { Forces, Preset, most_drift, most_impacts, most_strain }
import ../moon/tide { ice_strength }
import ../state/tuning

pub view ForceControls() {
  forces = tuning.era.forces

  <Slider
    label="Tidal strain"
    most={most_strain}
    amount={forces.strain}
    reading="{forces.strain} ppm"
    hint={strain_hint(forces)}
    on.slide={tuning.slide_forces(Forces { ..tuning.era.forces, strain: value }, "strain")}
  />
  <Slider
    label="Impacts"
    most={most_impacts}
    amount={forces.impacts}
    reading="{forces.impacts} per age"
    hint="Each crater waits for a crack to split it."
    on.slide={tuning.slide_forces(Forces { ..tuning.era.forces, impacts: value }, "impacts")}
  />
  <Slider
    label="Shell drift"
    most={most_drift}
    amount={forces.drift}
    reading="{forces.drift}° per age"
    hint="Turns new ice to the tide, and shears it."
    on.slide={tuning.slide_forces(Forces { ..tuning.era.forces, drift: value }, "drift")}
  />
  <div class="presets" role="group" aria-label="Presets">
    for preset in Preset.all {
      <button
        class="small"
        aria-pressed={forces == preset.forces()}
        on.click={tuning.set_forces(preset.forces())}
      >
        {preset.label}
      </button>
    }
  </div>
}

fn strain_hint(forces: Forces) -> Text {
  if F64(forces.strain) > ice_strength {
    "Ice breaks above {ice_strength} parts per million."
  } else {
    "Too weak: the ice holds up to {ice_strength} ppm."
  }
}

pub view Slider(
  label: Str,
  amount: Int,
  reading: Str,
  most: Int,
  least: Int = 0,
  hint: Str = "",
  on.slide: Int,
) {
  <label class="slider">
    <span>{label}</span>
    <span class="reading">{reading}</span>
    <input
      type="range"
      aria-label={label}
      aria-valuetext={reading}
      min={least}
      max={most}
      value={amount}
      on.input={on.slide(value)}
    />
    if not hint.is_empty() { <small>{hint}</small> }
  </label>
}
