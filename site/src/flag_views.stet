// Flagging a duplicate, and a moderator's decision about it.
import calls
import icons { Icon }
import widgets/toasts
import ../../src/duplicates
import ../../src/flags { FlaggedPair }
import ../../src/threads { Link }
import ./duplicate_views { MainPicker }
import ./thread_views { AnsweredBadge, LeadsTo }
import ./title_views { ThreadLink, or_no_title }

// `flagged` is the main thread that this member has already chosen.
pub view FlagButton(thread: Link, flagged: Link?) {
  var is_open = false

  if flagged is some(main) {
    <p class="muted own-flag">
      "You've told the moderators that this is the same as "
      <ThreadLink id={main.id} title={main.title}/>
      ". "
      <button class="link" on.click={await Server.flags.take_back(thread.id)}>
        "Take that back"
      </button>
    </p>
  } else {
    <button on.click={@is_open = true}><Icon name={icons.flag}/>"Flag as a duplicate"</button>
  }
  if @is_open {
    <MainPicker
      thread={thread}
      verb="Tell the moderators"
      on.choose={await Server.flags.raise(thread.id, value)}
      on.close={@is_open = false}
    />
  }
}

pub view FlagCard(pair: FlaggedPair) {
  live decision = calls.deciding_on(pair.duplicate)
  live duplicate_title = or_no_title(pair.duplicate.title)

  <li class="card">
    <p class="flagged">
      <q><ThreadLink id={pair.duplicate.id} title={pair.duplicate.title}/></q>
      if pair.is_duplicate_answered { <AnsweredBadge/> }
    </p>
    <LeadsTo thread_id={pair.main.id} title={pair.main.title} is_answered={pair.is_main_answered}/>
    <div class="row">
      <small class="muted">"Flagged by {pair.flagged_by.join(", ")}"</small>
      <div class="row end">
        <button
          class="ghost small"
          aria-label="Keep {@duplicate_title} apart from {or_no_title(pair.main.title)}"
          on.click={await Server.flags.dismiss(pair.duplicate.id, pair.main.id)}
        >
          "Keep apart"
        </button>
        <button
          class="small"
          aria-label="Attach {@duplicate_title}"
          on.click={
            await Server.duplicates.attach(@decision.seen, pair.main.id)
            toasts.show("Attached as a duplicate.")
          }
        >
          <Icon name={icons.git_merge}/>
          "Attach"
        </button>
      </div>
    </div>
  </li>
}
