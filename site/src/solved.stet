// Saying that a thread solved a problem.
import calls
import icons { Icon }
import widgets/toasts
import ../../src/wordings { Status }
import ../../src/threads { Title }
import ./attempts

// An attached wording may have been tidied into other words.
table thanks(status: Status) -> Str {
  :waiting               => "Glad it helped. A moderator will look at your wording, so that others can find this too."
  :known                 => "Glad it helped. The search already knows this wording."
  :attached or :declined => "Glad it helped. A moderator has already looked at this wording."
}

fn send(thread_id: Int, wording: Text) -> Status {
  title = Title.of(wording) else fail calls.invalid("Describe the problem in up to 160 characters.")
  status = await Server.wordings.solved(thread_id, title)
  attempts.mark_sent(wording)
  status
}

// For a search result. Give it the wording as its key, so that it starts over with a new one.
pub view SolvedButton(thread_id: Int, wording: Str) {
  var status: Status? = none

  if @status is some(status) {
    <Thanks thread_id={thread_id} status={status}/>
  } else {
    <button class="small end" on.click={@status = await send(thread_id, wording)}>
      <Icon name={icons.check}/>"This solved it"
    </button>
  }
}

// For beside a thread. `question` is what the member searched for, if they came from the search.
pub view SolvedForm(thread_id: Int, question: Str) {
  var text = Text(question)
  var status: Status? = none

  <form class="card tinted" on.submit={@status = await send(thread_id, @text)}>
    <h2>"Did this solve your problem?"</h2>
    <div>
      <label>
        "How you would put it"
        <textarea
          class="one-line"
          name="text"
          maxlength="160"
          required
          value={edit @text}
          on.input={@status = none}
        ></textarea>
      </label>
    </div>
    if @status is some(status) {
      <Thanks thread_id={thread_id} status={status}/>
    } else {
      <button><Icon name={icons.check}/>"This solved it"</button>
      <small class="muted">
        "Only moderators see it. They may add it here as a title, without your name."
      </small>
    }
  </form>
}

view Thanks(thread_id: Int, status: Status) {
  <div class="stack thanks" tabindex="-1">
    <p class="success" role="status">{thanks(status)}</p>
    if not attempts.tried.is_empty() { <p>"Were your earlier tries about this too?"</p> }
    for wording in attempts.tried {
      <div class="row">
        <q>{wording}</q>
        <button
          class="small"
          aria-label="Send {wording} too"
          on.click={
            _ = await send(thread_id, wording)
            toasts.show("Sent “{wording}” too.", kind: :success)
          }
        >
          "Send this too"
        </button>
      </div>
    }
  </div>
}
