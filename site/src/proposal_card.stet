// A wording that's waiting, with what a moderator needs to judge it.
import calls
import icons { Icon }
import widgets/relative_time { RelativeTime }
import widgets/toasts
import ../../src/review { ListedProposal }
import ../../src/threads { Title }
import ./thread_views { LeadsTo }
import ./title_views { in_quotes, or_no_title }

// This is outside the card, which goes as soon as the decision is saved.
action offer_undo(id: Text, message: Text) {
  overlap if running

  if await toasts.show_with_button(message, "Undo") { await Server.review.reconsider(id) }
}

pub view ProposalCard(listed: ListedProposal) {
  live proposal = listed.proposal
  live wording = or_no_title(@proposal.text)
  live decision = calls.deciding_on(@proposal)
  var is_tidying = false

  action attach(text: Title) {
    skip if running

    id = @proposal.id
    status = await Server.review.attach(@decision.seen, text)
    offer_undo(
      id,
      if status is :known {
        "That thread already has a title with those words."
      } else {
        "Attached “{text}”."
      },
    )
  }

  action decline() {
    skip if running

    (id, text) = (@proposal.id, @wording)
    await Server.review.decline(@decision.seen)
    offer_undo(id, "Declined “{text}”.")
  }

  <li class="card">
    <form
      class="proposal"
      on.submit={
        // allow(unchecked-edit): This adds a title, and the member's wording stays as they wrote it.
        if @is_tidying { attach(form) } else { attach(@proposal.text) }
      }
    >
      if @is_tidying {
        <div>
          <input name="text" aria-label="Wording" value={@proposal.text} required autofocus/>
        </div>
      } else {
        <q>{@wording}</q>
      }
      <LeadsTo thread_id={@proposal.thread_id} title={@proposal.thread_title}/>
      <Standing place={listed.place} rival={listed.rival}/>
      <div class="row">
        <small class="muted">
          "{listed.sender} · " <RelativeTime at={listed.sent_at} is_past={true}/>
        </small>
        <div class="row end">
          if not @is_tidying {
            <button
              type="button"
              class="ghost small"
              aria-label="Tidy {@wording}"
              on.click={@is_tidying = true}
            >
              "Tidy"
            </button>
          }
          <button
            type="button"
            class="ghost small"
            aria-label="Decline {@wording}"
            on.click={decline()}
          >
            "Decline"
          </button>
          <button class="small" aria-label="Attach {@wording}">
            <Icon name={icons.paperclip}/>"Attach"
          </button>
        </div>
      </div>
    </form>
  </li>
}

// What the search makes of the wording without it.
view Standing(place: Int?, rival: Text?) {
  <p class="standing">
    match place {
      none => <span class="badge warning">"The search misses it"</span>
      some(1) => <span class="badge success">"Already comes first"</span>
      some(number) => <span class="badge">"Listed at number {number}"</span>
    }
    if rival is some(title) {
      <small class="muted">" {in_quotes(title)} comes first."</small>
    }
  </p>
}
