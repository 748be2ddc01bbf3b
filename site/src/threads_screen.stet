// Browsing the threads.
import router
import widgets/tabs
import ../../src/threads { Filter }
import ./layout { Shell }
import ./thread_views { ThreadList }

table tab_name(filter: Filter) -> Str {
  :everything => "All"
  :unanswered => "Unanswered"
  :mine       => "Asked by you"
}

table when_empty(filter: Filter) -> Str {
  :everything => "Nobody has asked anything yet."
  :unanswered => "No question is waiting for an answer."
  :mine       => "You haven't asked anything yet."
}

view ThreadsScreen(show: Filter = :everything, cursor: Text = "") at "/threads" in Shell {
  live page = await Server.threads.list(show, cursor)

  <title>"Threads"</title>
  <header>
    <h1>"Threads"</h1>
    <a class="button primary" href="/">"Ask a question"</a>
  </header>
  <tabs.Tabs
    id="filter"
    aria-label="Which threads"
    items={Filter.all}
    selected={show}
    on.select={router.step("/threads?show={value.name}")}
  >
    view label(filter) { {tab_name(filter)} }
  </tabs.Tabs>
  <tabs.Panel id="filter">
    <ThreadList summaries={@page.threads} empty={when_empty(show)}/>
  </tabs.Panel>
  <nav class="row" aria-label="Pages">
    if not cursor.is_empty() { <a href="/threads?show={show.name}">"Newest threads"</a> }
    if @page.next is some(next) {
      <a href="/threads?show={show.name}&cursor={next}" class="end">"Older threads"</a>
    }
  </nav>
}
