// The search's results.
import ../../src/search { Hit, Results }
import ../../src/words { Piece }
import ./solved { SolvedButton }
import ./threads_screen { Progress }

pub view HitCard(hit: Hit, results: Results) {
  <li class="card hit">
    <div class="hit-heading">
      <h3>
        <a class="thread-title" href="/threads/{hit.thread.id}?q={results.question}">
          <Marked pieces={hit.title}/>
        </a>
      </h3>
      <span class="badge score">
        "{hit.shared} of {results.word_count.with_noun("word", "words")}"
      </span>
    </div>
    if hit.extra_title is some(pieces) {
      <p class="muted">"Also asked as " <q><Marked pieces={pieces}/></q></p>
    }
    if hit.answer is some(answer) { <blockquote>{answer}</blockquote> }
    <div class="row">
      <Progress thread={hit.thread}/>
      <SolvedButton key={results.question} thread_id={hit.thread.id} wording={results.question}/>
    </div>
  </li>
}

view Marked(pieces: [Piece]) {
  for i, piece in pieces key i {
    if piece.is_shared { <mark>{piece.text}</mark> } else { {piece.text} }
  }
}
