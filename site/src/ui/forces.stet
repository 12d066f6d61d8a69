// The sliders and presets that make up a recipe.
import icons { Icon }
import ../moon/recipe { Preset, Recipe, most_impacts }
import ../moon/tide { ice_strength }
import ../state/making

pub view Forces() {
  recipe = making.recipe

  <section class="stack" aria-label="Forces">
    <Slider
      label="Tidal strain"
      most={100}
      amount={recipe.strain}
      reading="{recipe.strain} ppm"
      hint={strain_hint(recipe)}
      on.slide={making.set_recipe(Recipe { ..making.recipe, strain: value }, slider: "strain")}
    />
    <Slider
      label="Impacts"
      most={most_impacts}
      amount={recipe.impacts}
      reading="{recipe.impacts} per age"
      hint="Each crater waits for a crack to split it."
      on.slide={making.set_recipe(Recipe { ..making.recipe, impacts: value }, slider: "impacts")}
    />
    <Slider
      label="Shell drift"
      most={40}
      amount={recipe.drift}
      reading="{recipe.drift}° per age"
      hint="Turns new ice to the tide, and shears it."
      on.slide={making.set_recipe(Recipe { ..making.recipe, drift: value }, slider: "drift")}
    />
    <div class="presets" role="group" aria-label="Presets">
      for preset in Preset.all {
        <button
          class="small"
          aria-pressed={recipe == preset.recipe(recipe.seed)}
          on.click={making.set_recipe(preset.recipe(recipe.seed))}
        >
          {preset.label}
        </button>
      }
    </div>
    <button on.click={making.reseed()}><Icon name={icons.dices}/>"Another moon"</button>
  </section>
}

fn strain_hint(recipe: Recipe) -> Text {
  if F64(recipe.strain) > ice_strength {
    "Ice breaks above {ice_strength} parts per million."
  } else {
    "Too weak: the ice holds up to {ice_strength} ppm."
  }
}

pub view Slider(
  label: Str,
  amount: Int,
  reading: Str,
  most: Int,
  least: Int = 0,
  hint: Str = "",
  on.slide: Int,
) {
  <label class="slider">
    <span>{label}</span>
    <span class="reading">{reading}</span>
    <input
      type="range"
      aria-label={label}
      aria-valuetext={reading}
      min={least}
      max={most}
      value={amount}
      on.input={on.slide(value)}
    />
    if not hint.is_empty() { <small>{hint}</small> }
  </label>
}
