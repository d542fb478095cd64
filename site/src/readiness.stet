// Whether she can walk in among the racks.
import tab
import ./offline_copy { OfflineCopy }

const time_between_looks = 2s

var is_ready = false

// Nothing tells a page that its copy has been made, or thrown away, so it has to keep looking.
task watch {
  run while tab.visible

  // The copy may have gone while she was away.
  @is_ready = false
  loop {
    @is_ready = await OfflineCopy.look() is :whole
    await sleep(time_between_looks)
  }
}

pub view Readiness() {
  <div class="readiness" class.ready={@is_ready} role="status">
    if @is_ready { "Ready to use with no signal." } else { "Not yet ready to use with no signal." }
  </div>
}
