// The parts that questions and replies share.
import avatar { Avatar }
import widgets/relative_time { RelativeTime }

pub view Byline(author: Str, verb: Str, at: Moment) {
  <p class="byline">
    <Avatar name={author}/>
    <span><strong>{author}</strong> " {verb} " <RelativeTime at={at} is_past={true}/></span>
  </p>
}

pub view PostText(text: Str) {
  if not text.is_blank() { <p class="post-text">{text.trim()}</p> }
}

pub view EditorButtons(on.cancel) {
  <footer>
    <button class="primary">"Save"</button>
    <button type="button" on.click={on.cancel()}>"Cancel"</button>
  </footer>
}
