// The moderators' queue.
import ../../src/backlog
import ../../src/flags
import ../../src/review
import ./flag_views { FlagCard }
import ./layout { Shell }
import ./proposal_card { ProposalCard }

view ReviewScreen() at "/review" in Shell {
  live proposals = await Server.review.waiting()
  live pairs = await Server.flags.waiting()
  live waiting = await Server.backlog.count()

  <title>"Review"</title>
  <hgroup>
    <h1>"Review"</h1>
    <p>"Nothing here affects the search until you attach it."</p>
  </hgroup>
  <div class="columns queues">
    <section id="wordings">
      <h2>"Wordings that a thread solved"</h2>
      <Queue shown={@proposals.size} total={@waiting.wordings} empty="No wordings are waiting.">
        for listed in @proposals key listed.proposal.id { <ProposalCard listed={listed}/> }
      </Queue>
    </section>
    <section id="flags">
      <h2>"Questions flagged as duplicates"</h2>
      <Queue shown={@pairs.size} total={@waiting.flags} empty="No questions are flagged.">
        for pair in @pairs key "{pair.duplicate.id}-{pair.main.id}" { <FlagCard pair={pair}/> }
      </Queue>
    </section>
  </div>
}

view Queue(shown: Size, total: Int, empty: Str, children: view()) {
  if shown == 0 { <p class="empty">{empty}</p> }
  <ul class="cards" tabindex="-1">children()</ul>
  if total > shown {
    <p class="muted">"{total - shown} more will come up as you go."</p>
  }
}
