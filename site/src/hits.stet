// The search's results.
import ../../src/follows
import ../../src/search { Hit, Results }
import ../../src/words { Piece }
import ./follow_button { FollowButton }
import ./solved { SolvedButton }
import ./thread_views { AnsweredUnder, Progress }
import ./title_views { TitleText }

pub view HitCard(hit: Hit, results: Results) {
  <li class="card hit">
    <div class="hit-heading">
      <h3>
        <a class="thread-title" href="/threads/{hit.thread.id}?q={results.question}">
          <Marked pieces={hit.title}/>
        </a>
      </h3>
      <span class="badge score">
        "{hit.shared} of {results.word_count.with_noun("word", "words")}"
      </span>
    </div>
    if hit.extra_title is some(pieces) {
      <p class="muted">"Also asked as " <q><Marked pieces={pieces}/></q></p>
    }
    if hit.answer is some(answer) { <blockquote>{answer}</blockquote> }
    if hit.answered_under is some(duplicate) { <AnsweredUnder duplicate={duplicate}/> }
    <div class="row">
      <Progress thread={hit.thread}/>
      if not hit.thread.is_answered { <FollowHit thread_id={hit.thread.id}/> }
      <SolvedButton key={results.question} thread_id={hit.thread.id} wording={results.question}/>
    </div>
  </li>
}

// This has a query of its own, so that the search is the same for everyone.
view FollowHit(thread_id: Int) {
  live following = Server.follows.is_following(thread_id)

  if @following is some(is_following) {
    <FollowButton thread_id={thread_id} is_following={is_following} is_small={true}/>
  }
}

view Marked(pieces: [Piece]) {
  if pieces.any(it => it.is_shared) {
    for i, piece in pieces key i {
      if piece.is_shared { <mark>{piece.text}</mark> } else { {piece.text} }
    }
  } else {
    <TitleText title={pieces.map(it => it.text).join("")}/>
  }
}
