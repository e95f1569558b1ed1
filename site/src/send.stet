// The dialog that makes a link. It has nothing to do with any game.
import browser
import widgets/dialog

import ./link { Link }
import ./note { Field, Note }
import ./script { Room }
import ./wording

pub view Send(on.close) {
  var name = ""
  var topic = ""
  var remark = ""
  var room = Room.hall
  var has_asked = false
  live written = Note(@name, @topic, @remark, @room)

  fn ask_for_link() {
    @has_asked = true
    faulty = Field.all.first_where(field => @written.problem_with(field) is not none)
    Window.focus(faulty?.name else "link")
  }

  <dialog.Dialog aria-label="Send a remark" on.close={on.close()}>
    <h2>"Send a remark"</h2>
    <form class="send" on.submit={ask_for_link()}>
      <Entry field={:sender} text={edit @name} written={@written} has_asked={@has_asked}/>
      <Entry field={:topic} text={edit @topic} written={@written} has_asked={@has_asked}/>
      <Entry field={:remark} text={edit @remark} written={@written} has_asked={@has_asked}/>
      <Preview written={@written}/>
      <label>
        "Room"
        <select value={edit @room}>
          for choice in Room.all { <option value={choice.name}>{choice.title}</option> }
        </select>
      </label>

      // The link follows the fields, so it's never one for text that has since been changed.
      if @has_asked and Link.to(@written) is some(link) { <Share code={link.code}/> }
      <footer>
        <button type="button" on.click={on.close()}>"Close"</button>
        <button class="primary">"Make a link"</button>
      </footer>
    </form>
  </dialog.Dialog>
}

table label_of(field: Field) -> Str {
  :sender => "Your name"
  :topic  => "Topic"
  :remark => "Remark"
}

// An empty field isn't a problem until a link is asked for.
view Entry(field: Field, edit text: Text, written: Note, has_asked: Bool) {
  live problem = if has_asked or not @text.is_empty() { written.problem_with(field) } else { none }

  <div>
    <label>
      {label_of(field)}
      <input
        id={field.name}
        value={edit @text}
        autocomplete="off"
        aria-invalid={@problem is not none}
        aria-describedby="about-{field.name}"
      />
    </label>
    <small id="about-{field.name}" class.problem={@problem is not none} aria-live="polite">
      if @problem is some(problem) {
        {wording.problem(field, problem)}
      } else {
        "Up to {field.limit} characters."
      }
    </small>
  </div>
}

view Preview(written: Note) {
  live hidden = written.hidden_as_written()

  <p class="preview" role="status">
    if @hidden.is_empty() {
      "Words in the game’s list will be hidden. The rest will show from the start."
    } else {
      "Will be hidden:"
      for i, word in @hidden key i { " " <mark>{word}</mark> }
    }
  </p>
}

view Share(code: Str) {
  var page = "{window.origin}{window.location.pathname}"
  var field: HTMLInputElement? = none
  live address = "{@page}#{code}"

  // The address that Copy was last pressed for, and whether the browser did copy it.
  var last_copy: (Text, Bool)? = none

  action copy_address() {
    skip if running

    wanted = copy @address
    was_copied = await Clipboard.write(wanted)
    @last_copy = (wanted, was_copied)
  }

  <div class="share">
    <label>
      "Your link"
      <input
        id="link"
        readonly
        value={@address}
        on.mount={@field = element}
        on.focus={if @field is some(input) { input.select() }}
      />
    </label>
    <button type="button" on.click={copy_address()}>"Copy"</button>
    <small role="status">
      if @last_copy is some((copied, was_copied)) and copied == @address {
        if was_copied { "Copied." } else { "This browser wouldn’t copy it. Copy it by hand." }
      }
    </small>
  </div>
}
