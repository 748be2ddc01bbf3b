// One thread.
import ../../src/threads
import ./layout { Shell }
import ./post { Byline, PostText }

view ThreadScreen(id: Int) at "/threads/{id}" in Shell {
  live question = await Server.threads.question(id)

  <title>{@question.title}</title>
  <h1>{@question.title}</h1>
  <Byline author={@question.author} verb="asked" at={@question.asked_at}/>
  <PostText text={@question.details}/>
}
