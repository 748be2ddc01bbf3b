// The question at the top of a thread, and the forms that edit it.
import calls
import editing { Draft }
import router
import widgets/dialog
import ../../src/deleting
import ../../src/threads { Question }
import ./layout { Field }
import ./post { Byline, EditorButtons }
import ./post_text { PostText }
import ./title_views { TitleText, in_quotes }

type Editor = title | details

pub view QuestionPost(question: Question, email: Text?) {
  live decision = calls.deciding_on(question.outline)
  var editor: Editor? = none

  action delete() {
    skip if running

    detail = what_deleting_takes(question)
    if await dialog.confirm("Delete this thread?", detail, accept: "Delete", is_destructive: true) {
      await Server.deleting.delete_thread(@decision.seen)
      router.replace("/threads")
    }
  }

  if @editor == :title {
    <TitleEditor question={question} on.close={@editor = none}/>
  } else {
    <h1><TitleText title={question.outline.title}/></h1>
  }
  <Byline
    author={question.author}
    email={email}
    is_moderator={question.is_by_moderator}
    verb="asked"
    at={question.asked_at}
  />
  if @editor == :details {
    <DetailsEditor question={question} on.close={@editor = none}/>
  } else {
    <PostText text={question.outline.details}/>
  }
  if @editor is none {
    <div class="row post-actions">
      if question.may_edit {
        <button class="ghost small" on.click={@editor = :details}>"Edit details"</button>
      }
      if question.may_moderate {
        <button class="ghost small" on.click={@editor = :title}>"Reword title"</button>
      }
      if question.may_delete {
        <button class="ghost small" on.click={delete()}>"Delete thread"</button>
      }
    </div>
  }
}

fn what_deleting_takes(question: Question) -> Text {
  main = question.duplicate_of
    else return "Its replies and extra titles go too, and any duplicates are reopened. This can't be undone."

  outline = question.outline
  these: Str = if outline.extra_title_ids.is_empty() { "this title" } else { "these titles" }
  var lines: List<Text> = ["Its main thread, {in_quotes(main.title)}, will lose {these}:"]
  for title in [Text(outline.title)] + outline.first_extra_titles {
    lines.push("•\u{a0}{in_quotes(title)}")
  }

  unquoted = outline.extra_title_ids.size - outline.first_extra_titles.size
  if unquoted > 0 { lines.push("…and {unquoted.with_commas()} more.") }
  "{lines.join("\n")}\n\nThe duplicate's replies go too. This can't be undone."
}

view TitleEditor(question: Question, on.close) {
  var draft = Draft.of(question.outline.title)

  <form
    edits={edit @draft}
    key={question.outline.id}
    on.submit={
      await Server.threads.reword(question.outline.id, form)
      on.close()
    }
  >
    <Field label="Title" value={edit @draft} required autofocus/>
    <EditorButtons on.cancel={on.close()}/>
  </form>
}

view DetailsEditor(question: Question, on.close) {
  var draft = Draft.of(question.outline.details)

  <form
    edits={edit @draft}
    key={question.outline.id}
    on.submit={
      await Server.threads.update_details(question.outline.id, form)
      on.close()
    }
  >
    <div><textarea aria-label="Details" value={edit @draft} autofocus></textarea></div>
    <EditorButtons on.cancel={on.close()}/>
  </form>
}
