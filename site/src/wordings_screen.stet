// The wordings that a member has sent, and what became of each.
import ../../src/wordings { OwnWording, Status }
import ./layout { Shell }
import ./title_views { ThreadLink, TitleText, or_no_title }

view WordingsScreen() at "/wordings" in Shell {
  live own = await Server.wordings.mine()

  <title>"Your wordings"</title>
  <hgroup>
    <h1>"Your wordings"</h1>
    <p>
      "How you put the problems that a thread solved. Only you and the moderators can see this list."
    </p>
  </hgroup>
  if @own.is_empty() {
    <p class="empty">
      "When a thread helps you, press “This solved it”, and your words can lead the next person there."
    </p>
  } else {
    <ul class="list" tabindex="-1">
      for wording in @own { <WordingRow wording={wording}/> }
    </ul>
  }
}

view WordingRow(wording: OwnWording) {
  <li>
    <div>
      <q><TitleText title={wording.text}/></q>
      <small>
        "Solved by " <ThreadLink id={wording.thread_id} title={wording.thread_title}/>
      </small>
    </div>
    if wording.status is not :attached {
      <button
        class="ghost small"
        aria-label="Withdraw {or_no_title(wording.text)}"
        on.click={await Server.wordings.withdraw(wording.id)}
      >
        "Withdraw"
      </button>
    }
    <StatusBadge status={wording.status}/>
  </li>
}

view StatusBadge(status: Status) {
  match status {
    :waiting => <span class="badge warning">"Waiting"</span>
    :attached => <span class="badge success">"Attached"</span>
    :known => <span class="badge">"Already known"</span>
    :declined => <span class="badge">"Not attached"</span>
  }
}
