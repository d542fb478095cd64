// Which thumb she uses. The buttons go on that side.
import storage

live store = storage.slot("left-handed", false, shows_notice: false)

pub live is_left = @store.value
pub live is_unsaved = @store.has_failed

fn choose(is_left_handed: Bool) { @store.set(is_left_handed) }

pub view HandSwitch(...label) {
  <label ...>
    <input type="checkbox" role="switch" checked={@is_left} on.change={choose(checked)}/>
    "Buttons under my left thumb"
  </label>
}
