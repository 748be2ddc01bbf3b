// Saying that a question is a duplicate, and the notice on one that is.
import calls
import icons { Icon }
import widgets/combobox
import widgets/dialog
import ../../src/duplicates
import ../../src/search
import ../../src/threads { Link, Summary }
import ./thread_views { LeadsTo, Progress }
import ./title_views { ThreadLink, TitleText }

pub view DuplicateNotice(id: Int, main: Link, may_moderate: Bool) {
  <div class="alert primary row">
    <p>
      "This is another way of asking: " <ThreadLink id={main.id} title={main.title}/>
    </p>
    if may_moderate {
      <button class="small end" on.click={await Server.duplicates.reopen(id)}>"Reopen"</button>
    }
  </div>
}

pub view AttachButton(thread: Link) {
  live decision = calls.deciding_on(thread)
  var is_open = false

  <button on.click={@is_open = true}><Icon name={icons.git_merge}/>"Attach as a duplicate"</button>
  if @is_open {
    <MainPicker
      thread={thread}
      verb="Attach"
      on.choose={await Server.duplicates.attach(@decision.seen, value)}
      on.close={@is_open = false}
    />
  }
}

pub view MainPicker(thread: Link, verb: Str, on.choose: Int, on.close) {
  var typed = thread.title
  var chosen: Summary? = none
  live latest = Server.search.find(@typed)
  live results = calls.keep_previous(@latest)
  live options =
    (@results.value?.hits else []).map(hit => hit.thread).filter(it => it.id != thread.id)

  <dialog.Dialog class="picker" aria-label="Choose the main thread" on.close={on.close()}>
    <div class="stack">
      <h2>"Which thread is about the same problem?"</h2>
      <combobox.Combobox
        aria-label="Find the main thread"
        mode={:always_open}
        text={@typed}
        options={@options}
        no_options="No other thread has these words. Try different ones."
        on.input={@typed = value}
        on.pick={@chosen = value}
      >
        view row(option) {
          <span class="option-title"><TitleText title={option.title}/></span>
          <Progress thread={option}/>
        }
      </combobox.Combobox>
      if @chosen is some(main) {
        <div class="card tinted stack">
          <q><TitleText title={thread.title}/></q>
          <LeadsTo thread_id={main.id} title={main.title}/>
        </div>
      }
      <div class="row">
        <button class="end" on.click={on.close()}>"Cancel"</button>
        <button
          class="primary"
          disabled={@chosen is none}
          on.click={
            await on.choose(@chosen?.id else return)
            on.close()
          }
        >
          {verb}
        </button>
      </div>
    </div>
  </dialog.Dialog>
}
