// Clearing the news that a thread's page shows.
import tab
import ../../src/clearing { Shown, ShownPage }
import ../../src/replies { ReplyPage }
import ../../src/threads { Question }
import ../../src/updates

// Returns none if the page shows no news.
pub fn news_on(question: Question, page: ReplyPage) -> ShownPage? {
  thread_id = question.outline.id
  shown = Shown {
    thread_id,
    reply_ids: page.replies.filter(it => it.is_new).map(it => it.reply.id),
    choice_id: page.new_choice_id,
    attachment_id: question.new_attachment_id,
    duplicates: question.news_of_duplicates,
  }

  if shown == Shown { thread_id } { none } else { shown }
}

// This draws nothing. `read_here` collects the replies that it has cleared, so that they can still
// be marked for this visit.
pub view ClearNews(shown: ShownPage?, edit read_here: Set<Int>) {
  task clear {
    run while tab.visible and tab.online and not Server.session_ended
    restart on shown

    news = shown else return
    for id in news.reply_ids { @read_here.add(id) }

    // The member didn't ask for this, so an outage isn't theirs to deal with. It's safe to repeat.
    loop {
      await Server.updates.mark_read([news]) catch error {
        if error.kind is not (:unreachable | :uncertain) { fail error }
        await sleep(1m)
        continue
      }

      return
    }
  }
}
