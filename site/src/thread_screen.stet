// One thread.
import ../../src/addresses
import ../../src/flags
import ../../src/follows
import ../../src/replies
import ../../src/threads { Link }
import ../../src/titles
import ./duplicate_views { AttachButton, DuplicateNotice }
import ./extra_titles { ExtraTitles }
import ./flag_views { FlagButton }
import ./follow_button { FollowButton }
import ./layout { Shell }
import ./page_links { PageLinks }
import ./question_views { QuestionPost }
import ./reading { ClearNews, news_on }
import ./reply_views { ReplyCard, ReplyForm }
import ./solved { SolvedForm }
import ./thread_views { AnsweredUnder }
import ./title_views { or_no_title }

// `q` is the search that led here, and `page` is which page of the replies to show.
view ThreadScreen(id: Int, q: Text = "", edit page: Int = 1) at "/threads/{id}" in Shell {
  live question = await Server.threads.question(id)
  live shown = await Server.replies.list(id, @page)
  live emails = await Server.addresses.of_authors(id, @page)
  live attached = await Server.titles.attached(id)
  live flagged = await Server.flags.mine(id)
  live is_following = await Server.follows.is_following(id)
  live link = Link { id, title: @question.outline.title }
  var read_here = Set<Int>()

  <ClearNews shown={news_on(@question, @shown)} read_here={edit @read_here}/>
  <title>{or_no_title(@question.outline.title)}</title>
  <div class="thread">
    <article class="stack">
      if @question.duplicate_of is some(main) {
        <DuplicateNotice id={id} main={main} may_moderate={@question.may_moderate}/>
      }
      <QuestionPost question={@question} email={@emails?.asker}/>
      if @question.answered_under is some(duplicate) { <AnsweredUnder duplicate={duplicate}/> }
      if not @shown.replies.is_empty() {
        <h2>{@question.outline.reply_count.with_noun("reply", "replies")}</h2>
        <ol class="cards">
          for listed in @shown.replies key listed.reply.id {
            <ReplyCard
              listed={listed}
              email={@emails?.by_reply_id.get(listed.reply.id)}
              is_new={listed.is_new or @read_here.has(listed.reply.id)}
            />
          }
        </ol>
      }
      <PageLinks
        number={@shown.number}
        page_count={@shown.page_count}
        address_of={number => "/threads/{id}?q={q}&page={number}"}
        label="Pages of replies"
        previous="Earlier replies"
        next="Later replies"
      />
      if @question.duplicate_of is none {
        <ReplyForm thread_id={id} on.post={@page = @shown.page_count}/>
      }
    </article>
    if @question.duplicate_of is none {
      <aside class="stack">
        <FollowButton thread_id={id} is_following={@is_following}/>
        <SolvedForm thread_id={id} question={q}/>
        <ExtraTitles attached={@attached} may_moderate={@question.may_moderate}/>
        if @question.may_moderate {
          <AttachButton key={id} thread={@link}/>
        } else {
          <FlagButton key={id} thread={@link} flagged={@flagged}/>
        }
      </aside>
    }
  </div>
}
