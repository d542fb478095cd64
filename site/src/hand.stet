// Which thumb she uses. The buttons go on that side.
import storage

live store = storage.slot("left-handed", false)

pub live is_left = @store.value

pub view HandSwitch(...label) {
  <label ...>
    <input type="checkbox" role="switch" checked={@is_left} on.change={@store.set(checked)}/>
    "Buttons under my left thumb"
  </label>
}
