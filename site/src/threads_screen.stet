// Browsing the threads.
import avatar { Avatar }
import widgets/relative_time { RelativeTime }
import ../../src/threads { Summary }
import ./layout { Shell }

view ThreadsScreen(cursor: Text = "") at "/threads" in Shell {
  live page = await Server.threads.list(cursor)

  <title>"Threads"</title>
  <h1>"Threads"</h1>
  <ThreadList summaries={@page.threads} empty="Nobody has asked anything yet."/>
  <nav class="row" aria-label="Pages">
    if not cursor.is_empty() { <a href="/threads">"Newest threads"</a> }
    if @page.next is some(next) {
      <a href="/threads?cursor={next}" class="end">"Older threads"</a>
    }
  </nav>
}

pub view ThreadList(summaries: [Summary], empty: Str) {
  if summaries.is_empty() {
    <p class="empty">{empty}</p>
  } else {
    <ul class="list threads">
      for thread in summaries { <ThreadRow thread={thread}/> }
    </ul>
  }
}

view ThreadRow(thread: Summary) {
  <li>
    <Avatar name={thread.author}/>
    <div>
      <a class="thread-title" href="/threads/{thread.id}">{thread.title}</a>
      <small>"{thread.author} · " <RelativeTime at={thread.active_at} is_past={true}/></small>
    </div>
  </li>
}
