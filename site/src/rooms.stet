// The dialog that lists the evening's rooms and the sent parties, with the remarks that were heard.
import widgets/dialog

import ./dealing { party_of }
import ./party { PartyId }
import ./result { StarRow }
import ./session
import ./wording

pub view Rooms(on.close) {
  live links = session.progress.links()

  fn choose(id: PartyId) {
    session.go_to(id)
    on.close()
  }

  <dialog.Dialog aria-label="The evening" on.close={on.close()}>
    <h2>"The evening"</h2>
    <ol class="rooms">
      for number in session.progress.rooms() {
        <Row id={:numbered(number)} on.choose={choose(:numbered(number))}/>
      }
    </ol>
    if not @links.is_empty() {
      <h2 id="sent">"Sent to you"</h2>
      <ol class="rooms sent" aria-labelledby="sent">
        for link in @links key link.code { <Row id={:sent(link)} on.choose={choose(:sent(link))}/> }
      </ol>
    }
    <footer><button on.click={on.close()}>"Close"</button></footer>
  </dialog.Dialog>
}

view Row(id: PartyId, on.choose) {
  live best = session.progress.visit(id).best
  live is_current = id == session.showing

  <li>
    <button class="plain" aria-current={@is_current} autofocus={@is_current} on.click={on.choose()}>
      <small>{wording.hour(id)}</small>
      <span>
        if id is :sent(link) {
          <b><bdi>{link.note.name}</bdi>", on "<bdi>{link.note.topic}</bdi></b>
        } else {
          <b>{wording.title(id)}</b>
        }
        if @best > 0 { <i>"“{party_of(id).friend().sentence}”"</i> }
      </span>
      <StarRow stars={@best}/>
    </button>
  </li>
}
