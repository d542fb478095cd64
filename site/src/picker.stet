// The sheet that asks what was borrowed.
import icons { Icon }
import widgets/dialog
import ./drill { Item }
import ./hand
import ./office { System }
import ./session
import ./spares { spare_name }
import ./wording

// The sheet opens and closes right under the thumb. It pauses at both ends, so that the second half
// of a double tap can't choose something by accident, or land on a button behind it.
const pause = 300ms

pub view Picker(system: System, on.close) {
  var is_listening = false
  var chosen: Item? = none

  task settle {
    await sleep(pause)
    @is_listening = true
  }

  // To cancel, answer with none.
  action answer(choice: Item?) {
    skip if running

    if not @is_listening { return }
    @chosen = choice
    if choice is some(item) { session.record(:borrowed(system, item)) }
    await sleep(pause)
    await on.close()
  }

  <dialog.Sheet
    side={:bottom}
    class="picker"
    class.mirrored={hand.is_left}
    class.closing={answer.running}
    aria-labelledby="question"
    on.close={answer(none)}
  >
    <h2 id="question" class="caps">"What was borrowed for {session.office.label(system)}?"</h2>
    <p class="stakes">{wording.stakes(session.office, system)}</p>
    <div class="choices">
      for item in Item.all {
        <button
          class="push"
          class.latched={@chosen == item}
          aria-label={item.label}
          on.click={answer(item)}
        >
          <ItemIcon item={item}/>
          <b class="caps">{item.label}</b>
          if spare_name(system, item) is some(example) { <small>"e.g. {example}"</small> }
        </button>
      }
    </div>
    <button class="ghost" on.click={answer(none)}>"Cancel"</button>
  </dialog.Sheet>
}

pub view ItemIcon(item: Item) {
  match item {
    :key => <Icon name={icons.key_round}/>
    :password => <Icon name={icons.rectangle_ellipsis}/>
    :document => <Icon name={icons.file_text}/>
    :installer => <Icon name={icons.disc_3}/>
  }
}
