// The first screen. A member types a question, sees the threads that are like it, and can post it.
import router
import ../../src/search { Results }
import ../../src/threads
import ./attempts
import ./hits { HitCard }
import ./layout { Shell }
import ./post { FormatHint }
import ./thread_views { ThreadList }

view AskScreen(edit q: Text = "") at "/" in Shell {
  live results = await Server.search.find(@q)
  live recent = await Server.threads.list(:everything, "")

  // This is kept here, so that it outlasts starting the question over.
  var details = ""

  // A wording has been tried once its asker has paused to look at the results.
  task note_attempt {
    run while @results.word_count > 0
    restart on @q

    await sleep(2s)
    attempts.remember(@results.question)
  }

  <div class="ask stack">
    <hgroup>
      <h1>"What's going wrong?"</h1>
      <p>"Say it in your own words. Someone may have asked already."</p>
    </hgroup>
    <input
      class="ask-box"
      type="search"
      aria-label="Your question"
      placeholder="Describe the problem in a sentence"
      maxlength="160"
      autocomplete="off"
      autofocus
      value={edit @q}
    />
    if @results.question.is_blank() {
      <h2>"Recently active"</h2>
      <ThreadList
        summaries={@recent.threads[..min(6, @recent.threads.size)]}
        empty="Nobody has asked anything yet. Yours can be the first question."
      />
    } else if @results.word_count == 0 {
      <p class="muted" role="status">"Keep going. Add a word that says what it's about."</p>
    } else {
      <Matches results={@results}/>
      <PostForm question={@q} has_hits={not @results.hits.is_empty()} details={edit @details}/>
    }
  </div>
}

view Matches(results: Results) {
  if not results.hits.is_empty() {
    <p class="muted" role="status">
      "{results.hits.size.with_noun("thread shares", "threads share")} words with your question. "
      if results.hits.size > 3 { <a href="#post">"Skip to posting it"</a> }
    </p>
    <ol class="cards">
      for hit in results.hits key hit.thread.id { <HitCard hit={hit} results={results}/> }
    </ol>
  }
}

view PostForm(question: Str, has_hits: Bool, edit details: Text) {
  <form
    id="post"
    class="card tinted"
    on.submit={
      // allow(unchecked-edit): This adds a thread, and its title is what has just been typed.
      id = await Server.threads.ask(form)
      attempts.forget_all()
      router.push("/threads/{id}")
    }
  >
    <hgroup>
      <h2>
        if has_hits { "None of these? Go ahead and ask" } else { "Nobody has put it that way yet" }
      </h2>
      <p>"Your thread will be called “{question.trim()}”."</p>
    </hgroup>
    <input type="hidden" name="title" value={question}/>
    <label>
      "Details"
      <textarea
        name="details"
        placeholder="What did you expect, what happened, and what have you tried?"
        value={edit @details}
      ></textarea>
    </label>
    <footer><FormatHint/><button class="primary">"Post question"</button></footer>
  </form>
}
