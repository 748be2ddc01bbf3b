// A thread's replies, and the form that adds one.
import calls
import editing { Draft }
import icons { Icon }
import widgets/dialog
import ../../src/replies { ListedReply, Reply }
import ./post { Byline, EditorButtons, FormatHint }
import ./post_text { PostText }

pub view ReplyCard(listed: ListedReply, email: Text?, is_new: Bool) {
  live decision = calls.deciding_on(listed.reply)
  var is_editing = false

  action delete() {
    skip if running

    if await dialog.confirm("Delete this reply?", accept: "Delete", is_destructive: true) {
      await Server.replies.delete(@decision.seen)
    }
  }

  <li id="reply-{listed.reply.id}" class="card reply" class.answer={listed.is_answer} tabindex="-1">
    <div class="row">
      <Byline
        author={listed.author}
        email={email}
        is_moderator={listed.is_by_moderator}
        is_asker={listed.is_by_asker}
        verb="replied"
        at={listed.posted_at}
      />
      if is_new { <span class="badge warning new">"New"</span> }
      if listed.is_edited { <small class="muted">"edited"</small> }
      if listed.is_answer {
        <span class="badge success end"><Icon name={icons.check}/>"Answer"</span>
      }
    </div>
    if @is_editing {
      <ReplyEditor reply={listed.reply} on.close={@is_editing = false}/>
    } else {
      <PostText text={listed.reply.text}/>
    }
    <div class="row post-actions">
      if listed.may_choose {
        <button
          class="ghost small"
          on.click={await Server.replies.set_answer(@decision.seen, not listed.is_answer)}
        >
          if listed.is_answer {
            "Not the answer after all"
          } else {
            <Icon name={icons.check}/>
            "This is the answer"
          }
        </button>
      }
      if listed.may_edit and not @is_editing {
        <button class="ghost small" on.click={@is_editing = true}>"Edit reply"</button>
      }
      if listed.may_delete {
        <button class="ghost small" on.click={delete()}>"Delete reply"</button>
      }
    </div>
  </li>
}

view ReplyEditor(reply: Reply, on.close) {
  var draft = Draft.of(reply.text)

  <form
    edits={edit @draft}
    key={reply.id}
    on.submit={
      await Server.replies.update(reply.thread_id, reply.id, form)
      on.close()
    }
  >
    <div><textarea aria-label="Reply" value={edit @draft} required autofocus></textarea></div>
    <EditorButtons on.cancel={on.close()}/>
  </form>
}

pub view ReplyForm(thread_id: Int, on.post) {
  <form
    on.submit={
      await Server.replies.add(thread_id, form)
      form.reset()
      on.post()
    }
  >
    <div><label>"Your reply" <textarea name="text" required></textarea></label></div>
    <footer><FormatHint/><button class="primary">"Post reply"</button></footer>
  </form>
}
