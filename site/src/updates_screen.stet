// The threads in which the member has news.
import ../../src/updates { Update }
import ./layout { Shell }
import ./page_links { PageLinks }
import ./title_views { ThreadLink }

view UpdatesScreen(page: Int = 1) at "/updates" in Shell {
  live listed = await Server.updates.list(page)

  <title>"Updates"</title>
  <header>
    <h1>"Updates"</h1>
    if not @listed.updates.is_empty() {
      <button on.click={await Server.updates.mark_read(@listed.updates.map(it => it.shown))}>
        "Mark these read"
      </button>
    }
  </header>
  if @listed.updates.is_empty() {
    <p class="empty">"There's nothing new in the threads that you follow."</p>
  } else {
    <ul class="list updates">
      for update in @listed.updates key update.thread.id { <UpdateRow update={update}/> }
    </ul>
  }
  <PageLinks
    number={@listed.number}
    page_count={@listed.page_count}
    address_of={number => "/updates?page={number}"}
    label="Pages"
    previous="Newer updates"
    next="Older updates"
  />
}

view UpdateRow(update: Update) {
  <li>
    <div>
      <ThreadLink
        class="thread-title"
        id={update.thread.id}
        title={update.thread.title}
        page={update.page}
      />
      <small class="news">
        if update.new_replies > 0 {
          <span>{update.new_replies.with_noun("new reply", "new replies")}</span>
        }
        if update.shown.choice_id is not none { <span>"Answer chosen"</span> }
        if update.attached_to is some(main) {
          <span>"Attached to " <ThreadLink id={main.id} title={main.title}/></span>
        }
      </small>
    </div>
  </li>
}
