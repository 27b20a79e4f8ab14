// The buttons under the griddle, and their keys.
import icons { Icon }
import widgets/shortcuts
import ../kitchen/command { Command }
import ../rules/griddle { Flame }
import ./sound
import ./status { Status }

pub const keys: List<shortcuts.Command<Command>> = [
  shortcuts.Command { id: :crack_egg, label: "Crack an egg", keys: "e" },
  shortcuts.Command { id: :pour_gravy, label: "Pour gravy", keys: "g" },
  shortcuts.Command { id: :taste, label: "Taste", keys: "t" },
  shortcuts.Command { id: :call_cook, label: "Call the cook", keys: "c" },
  shortcuts.Command { id: :serve, label: "Plate it", keys: "p" },
  shortcuts.Command { id: :next_order, label: "Next order", keys: "n" },
]

pub view Controls(status: Status, on.command: Command) {
  if status.stage is :served(_) {
    <button class="primary" on.click={on.command(:next_order)}>
      "Next order" <Icon name={icons.arrow_right}/>
    </button>
  } else {
    <div class="segmented" role="group" aria-label="Flame">
      <span><Icon name={icons.flame}/></span>
      for flame in Flame.all {
        <button aria-pressed={flame == status.flame} on.click={on.command(:set_flame(flame))}>
          {flame.label}
        </button>
      }
    </div>
    <div class="actions">
      <button disabled={status.eggs_left == 0} on.click={on.command(:crack_egg)}>
        <Icon name={icons.egg}/>"Crack an egg"
      </button>
      <button disabled={status.ladles_left == 0} on.click={on.command(:pour_gravy)}>
        <Icon name={icons.soup}/>"Pour gravy"
      </button>
      <button disabled={status.tastes_left == 0} on.click={on.command(:taste)}>
        <Icon name={icons.smile}/>"Taste"
      </button>
      <button disabled={status.has_cook} on.click={on.command(:call_cook)}>
        <Icon name={icons.chef_hat}/>"Call the cook"
      </button>
      <button class="primary" on.click={on.command(:serve)}>
        <Icon name={icons.utensils}/>"Plate it"
      </button>
    </div>
  }
  <button class="icon" aria-label="Sound" aria-pressed={sound.is_on} on.click={sound.toggle()}>
    <Icon name={if sound.is_on { icons.volume_2 } else { icons.volume_x }}/>
  </button>
}
