// Browsing the threads.
import avatar { Avatar }
import router
import widgets/relative_time { RelativeTime }
import widgets/tabs
import ../../share/invisible { or_no_title }
import ../../src/threads { Filter, Summary }
import ./layout { Shell }
import ./post { Author }

table tab_name(filter: Filter) -> Str {
  :everything => "All"
  :unanswered => "Unanswered"
  :mine       => "Asked by you"
}

table when_empty(filter: Filter) -> Str {
  :everything => "Nobody has asked anything yet."
  :unanswered => "No question is waiting for an answer."
  :mine       => "You haven't asked anything yet."
}

view ThreadsScreen(show: Filter = :everything, cursor: Text = "") at "/threads" in Shell {
  live page = await Server.threads.list(show, cursor)

  <title>"Threads"</title>
  <header>
    <h1>"Threads"</h1>
    <a class="button primary" href="/">"Ask a question"</a>
  </header>
  <tabs.Tabs
    id="filter"
    aria-label="Which threads"
    items={Filter.all}
    selected={show}
    on.select={router.step("/threads?show={value.name}")}
  >
    view label(filter) { {tab_name(filter)} }
  </tabs.Tabs>
  <tabs.Panel id="filter">
    <ThreadList summaries={@page.threads} empty={when_empty(show)}/>
  </tabs.Panel>
  <nav class="row" aria-label="Pages">
    if not cursor.is_empty() { <a href="/threads?show={show.name}">"Newest threads"</a> }
    if @page.next is some(next) {
      <a href="/threads?show={show.name}&cursor={next}" class="end">"Older threads"</a>
    }
  </nav>
}

pub view ThreadList(summaries: [Summary], empty: Str) {
  if summaries.is_empty() {
    <p class="empty">{empty}</p>
  } else {
    <ul class="list threads">
      for thread in summaries { <ThreadRow thread={thread}/> }
    </ul>
  }
}

view ThreadRow(thread: Summary) {
  <li>
    <Avatar name={thread.author}/>
    <div>
      <a class="thread-title" href="/threads/{thread.id}">{or_no_title(thread.title)}</a>
      <small class="signature">
        <Author name={thread.author} is_moderator={thread.is_by_moderator}/>
        <span>" · " <RelativeTime at={thread.active_at} is_past={true}/></span>
      </small>
    </div>
    <span class="progress"><Progress thread={thread}/></span>
  </li>
}

pub view AnsweredBadge() { <span class="badge success">"Answered"</span> }

pub view Progress(thread: Summary) {
  if thread.is_duplicate {
    <span class="badge primary">"Asked before"</span>
  } else if thread.is_answered {
    <AnsweredBadge/>
  }
  <small class="muted reply-count">
    if thread.reply_count == 0 {
      "No replies"
    } else {
      {thread.reply_count.with_noun("reply", "replies")}
    }
  </small>
}
