// One thread.
import ../../src/flags
import ../../src/replies
import ../../src/threads { Link }
import ../../src/titles
import ./duplicate_views { AttachButton, DuplicateNotice }
import ./extra_titles { ExtraTitles }
import ./flag_views { FlagButton }
import ./layout { Shell }
import ./question_views { QuestionPost }
import ./reply_views { ReplyCard, ReplyForm }
import ./solved { SolvedForm }

// `q` is the search that led here.
view ThreadScreen(id: Int, q: Text = "") at "/threads/{id}" in Shell {
  live question = await Server.threads.question(id)
  live all_replies = await Server.replies.list(id)
  live attached = await Server.titles.attached(id)
  live flagged = await Server.flags.mine(id)
  live link = Link { id, title: @question.outline.title }

  <title>{@question.outline.title}</title>
  <div class="thread">
    <article class="stack">
      if @question.duplicate_of is some(main) {
        <DuplicateNotice id={id} main={main} may_moderate={@question.may_moderate}/>
      }
      <QuestionPost question={@question}/>
      if not @all_replies.is_empty() {
        <h2>{@all_replies.size.with_noun("reply", "replies")}</h2>
        <ol class="cards">
          for listed in @all_replies key listed.reply.id { <ReplyCard listed={listed}/> }
        </ol>
      }
      if @question.duplicate_of is none { <ReplyForm thread_id={id}/> }
    </article>
    if @question.duplicate_of is none {
      <aside class="stack">
        <SolvedForm thread_id={id} question={q}/>
        <ExtraTitles attached={@attached} may_moderate={@question.may_moderate}/>
        if @question.may_moderate {
          <AttachButton key={id} thread={@link}/>
        } else {
          <FlagButton key={id} thread={@link} flagged={@flagged}/>
        }
      </aside>
    }
  </div>
}
