// The sheet that asks what was borrowed.
import icons { Icon }
import ./drill { Item }
import ./office { System }
import ./session
import ./spares { spare_name }
import ./thumb_sheet { ThumbSheet, pauses }
import ./wording

pub view Picker(system: System, on.close) {
  live sheet = pauses(on.close: on.close())
  var chosen: Item? = none

  fn choose(item: Item) {
    if not @sheet.is_listening { return }
    @chosen = item
    session.record(:borrowed(system, item))
    @sheet.close()
  }

  <ThumbSheet sheet={@sheet} class="picker" aria-labelledby="question">
    <h2 id="question" class="caps">"What was borrowed for {session.office.label(system)}?"</h2>
    <p class="stakes">{wording.stakes(session.office, system)}</p>
    <div class="choices">
      for item in Item.all {
        <button
          class="push"
          class.latched={@chosen == item}
          aria-label={item.label}
          on.click={choose(item)}
        >
          <ItemIcon item={item}/>
          <b class="caps">{item.label}</b>
          if spare_name(system, item) is some(example) { <small>"e.g. {example}"</small> }
        </button>
      }
    </div>
    <button class="ghost" on.click={@sheet.close()}>"Cancel"</button>
  </ThumbSheet>
}

pub view ItemIcon(item: Item) {
  match item {
    :key => <Icon name={icons.key_round}/>
    :password => <Icon name={icons.rectangle_ellipsis}/>
    :document => <Icon name={icons.file_text}/>
    :installer => <Icon name={icons.disc_3}/>
  }
}
