// A thread's replies, and the form that adds one.
import calls
import icons { Icon }
import ../../src/replies { ListedReply }
import ./post { Byline, PostText }

pub view ReplyCard(listed: ListedReply) {
  live decision = calls.deciding_on(listed.reply)

  <li id="reply-{listed.reply.id}" class="card reply" class.answer={listed.is_answer} tabindex="-1">
    <div class="row">
      <Byline author={listed.author} verb="replied" at={listed.posted_at}/>
      if listed.is_answer {
        <span class="badge success end"><Icon name={icons.check}/>"Answer"</span>
      }
    </div>
    <PostText text={listed.reply.text}/>
    <div class="row post-actions">
      if listed.may_choose {
        <button
          class="ghost small"
          on.click={await Server.replies.set_answer(@decision.seen, not listed.is_answer)}
        >
          if listed.is_answer {
            "Not the answer after all"
          } else {
            <Icon name={icons.check}/>
            "This is the answer"
          }
        </button>
      }
    </div>
  </li>
}

pub view ReplyForm(thread_id: Int) {
  <form
    on.submit={
      await Server.replies.add(thread_id, form)
      form.reset()
    }
  >
    <div><label>"Your reply" <textarea name="text" required></textarea></label></div>
    <footer><button class="primary">"Post reply"</button></footer>
  </form>
}
