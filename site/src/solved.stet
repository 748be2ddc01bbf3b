// Saying that a thread solved a problem.
import icons { Icon }
import ../../src/wordings { Status }

table thanks(status: Status) -> Str {
  :waiting            => "Glad it helped. A moderator will look at your wording, so that others can find this too."
  :attached or :known => "Glad it helped. The search already knows this wording."
  :declined           => "Glad it helped. A moderator has already looked at this wording."
}

// For a search result. Give it the wording as its key, so that it starts over with a new one.
pub view SolvedButton(thread_id: Int, wording: Str) {
  var status: Status? = none

  if @status is some(status) {
    <p class="success thanks" role="status">{thanks(status)}</p>
  } else {
    <form
      class="end"
      on.submit={
        // allow(unchecked-edit): This adds a wording, which is what has just been typed.
        @status = await Server.wordings.solved(thread_id, form)
      }
    >
      <input type="hidden" name="text" value={wording}/>
      <button class="small"><Icon name={icons.check}/>"This solved it"</button>
    </form>
  }
}

// For beside a thread. `question` is what the member searched for, if they came from the search.
pub view SolvedForm(thread_id: Int, question: Str) {
  var text = Text(question)
  var status: Status? = none

  <form class="card tinted" on.submit={@status = await Server.wordings.solved(thread_id, form)}>
    <h2>"Did this solve your problem?"</h2>
    <div>
      <label>
        "How you would put it"
        <textarea
          class="one-line"
          name="text"
          maxlength="160"
          required
          value={edit @text}
          on.input={@status = none}
        ></textarea>
      </label>
    </div>
    if @status is some(status) {
      <p class="success" role="status">{thanks(status)}</p>
    } else {
      <button><Icon name={icons.check}/>"This solved it"</button>
      <small class="muted">
        "Only moderators see it. They may add it here as a title, without your name."
      </small>
    }
  </form>
}
