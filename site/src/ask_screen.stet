// The first screen, where a member asks a question.
import router
import ../../src/threads
import ./layout { Field, Shell }

view AskScreen() at "/" in Shell {
  <h1>"What's going wrong?"</h1>
  <form
    on.submit={
      id = await Server.threads.ask(form)
      router.push("/threads/{id}")
    }
  >
    <Field label="Your question" name="title" required/>
    <label>"Details" <textarea name="details"></textarea></label>
    <button class="primary">"Post question"</button>
  </form>
}
