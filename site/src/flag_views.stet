// Flagging a duplicate, and a moderator's decision about it.
import calls
import icons { Icon }
import widgets/toasts
import ../../share/invisible { or_no_title }
import ../../src/duplicates
import ../../src/flags { FlaggedPair }
import ../../src/threads { Link }
import ./duplicate_views { MainPicker }
import ./proposal_card { LeadsTo }
import ./threads_screen { AnsweredBadge }

// `flagged` is the main thread that this member has already chosen.
pub view FlagButton(thread: Link, flagged: Link?) {
  var is_open = false

  if flagged is some(main) {
    <p class="muted own-flag">
      "You've told the moderators that this is the same as "
      <a href="/threads/{main.id}">{or_no_title(main.title)}</a>
      ". "
      <button class="link" on.click={await Server.flags.take_back(thread.id)}>
        "Take that back"
      </button>
    </p>
  } else {
    <button on.click={@is_open = true}><Icon name={icons.flag}/>"Flag as a duplicate"</button>
  }
  if @is_open {
    <MainPicker
      thread={thread}
      verb="Tell the moderators"
      on.choose={await Server.flags.raise(thread.id, value)}
      on.close={@is_open = false}
    />
  }
}

pub view FlagCard(pair: FlaggedPair) {
  live decision = calls.deciding_on(pair.duplicate)

  <li class="card">
    <p class="flagged">
      <q><a href="/threads/{pair.duplicate.id}">{or_no_title(pair.duplicate.title)}</a></q>
      if pair.is_duplicate_answered { <AnsweredBadge/> }
    </p>
    <LeadsTo thread_id={pair.main.id} title={pair.main.title} is_answered={pair.is_main_answered}/>
    <div class="row">
      <small class="muted">"Flagged by {pair.flagged_by.join(", ")}"</small>
      <div class="row end">
        <button
          class="ghost small"
          aria-label="Keep {or_no_title(pair.duplicate.title)} apart from {or_no_title(pair.main.title)}"
          on.click={await Server.flags.dismiss(pair.duplicate.id, pair.main.id)}
        >
          "Keep apart"
        </button>
        <button
          class="small"
          aria-label="Attach {or_no_title(pair.duplicate.title)}"
          on.click={
            await Server.duplicates.attach(@decision.seen, pair.main.id)
            toasts.show("Attached as a duplicate.")
          }
        >
          <Icon name={icons.git_merge}/>
          "Attach"
        </button>
      </div>
    </div>
  </li>
}
