// The dialog that lists the evening's rooms, and tells as much of the story as has been heard.
import widgets/dialog

import ./party { PartyNumber, deal }
import ./result { StarRow }
import ./session

pub view Rooms(on.close) {
  fn choose(number: PartyNumber) {
    session.go_to(:numbered(number))
    on.close()
  }

  <dialog.Dialog aria-label="The evening" on.close={on.close()}>
    <h2>"The evening"</h2>
    <ol class="rooms">
      for number in session.progress.rooms() { <Row number={number} on.choose={choose(number)}/> }
    </ol>
    <footer><button on.click={on.close()}>"Close"</button></footer>
  </dialog.Dialog>
}

view Row(number: PartyNumber, on.choose) {
  live dealt = deal(number)
  live best = session.progress.visit(:numbered(number)).best
  live is_current = session.showing == :numbered(number)

  <li>
    <button class="plain" aria-current={@is_current} autofocus={@is_current} on.click={on.choose()}>
      <small>{@dealt.hour()}</small>
      <span>
        <b>{@dealt.title()}</b>
        if @best > 0 { <i>"“{@dealt.friends_remark()}”"</i> }
      </span>
      <StarRow stars={@best}/>
    </button>
  </li>
}
