// How any screen lists a thread, points to one, or says how far one has got.
import avatar { Avatar }
import icons { Icon }
import widgets/relative_time { RelativeTime }
import ../../src/threads { Link, Summary }
import ./post { Author }
import ./title_views { ThreadLink }

pub view ThreadList(summaries: [Summary], empty: Str) {
  if summaries.is_empty() {
    <p class="empty">{empty}</p>
  } else {
    <ul class="list threads">
      for thread in summaries { <ThreadRow thread={thread}/> }
    </ul>
  }
}

view ThreadRow(thread: Summary) {
  <li>
    <Avatar name={thread.author}/>
    <div>
      <ThreadLink class="thread-title" id={thread.id} title={thread.title}/>
      <small class="signature">
        <Author name={thread.author} is_moderator={thread.is_by_moderator}/>
        <span>" · " <RelativeTime at={thread.active_at} is_past={true}/></span>
      </small>
    </div>
    <span class="progress"><Progress thread={thread}/></span>
  </li>
}

pub view AnsweredBadge() { <span class="badge success">"Answered"</span> }

pub view Progress(thread: Summary) {
  if thread.is_duplicate {
    <span class="badge primary">"Asked before"</span>
  } else if thread.is_answered {
    <AnsweredBadge/>
  }
  <small class="muted reply-count">
    if thread.reply_count == 0 {
      "No replies"
    } else {
      {thread.reply_count.with_noun("reply", "replies")}
    }
  </small>
}

pub view LeadsTo(thread_id: Int, title: Str, is_answered: Bool = false) {
  <p class="leads-to">
    <Icon name={icons.corner_down_right}/>
    <ThreadLink class="thread-title" id={thread_id} title={title}/>
    if is_answered { <AnsweredBadge/> }
  </p>
}

pub view AnsweredUnder(duplicate: Link) {
  <p class="muted answered-under">
    "Answered under " <ThreadLink id={duplicate.id} title={duplicate.title}/>
  </p>
}
