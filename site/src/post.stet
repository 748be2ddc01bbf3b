// The parts that questions and replies share.
import avatar { Avatar }
import extra/code_view
import widgets/relative_time { RelativeTime }
import ../../share/post_format

pub view Byline(author: Str, verb: Str, at: Moment) {
  <p class="byline">
    <Avatar name={author}/>
    <span><strong>{author}</strong> " {verb} " <RelativeTime at={at} is_past={true}/></span>
  </p>
}

pub view PostText(text: Str) {
  for i, block in post_format.blocks(text) key i {
    match block {
      :prose(prose) => <Prose text={prose}/>
      :code(language, source) => <code_view.Code
        text={source}
        language={language}
        line_numbers={false}
        wrap={true}
      />
    }
  }
}

view Prose(text: Str) {
  <p class="post-text">
    for i, span in post_format.spans(text) key i {
      if span.is_link and safe_href(span.text) is some(address) {
        <a href={address} rel="nofollow ugc noreferrer">{span.text}</a>
      } else {
        {span.text}
      }
    }
  </p>
}

pub view FormatHint() {
  <small class="muted format-hint">"Put code or an error message between lines of ```."</small>
}

pub view EditorButtons(on.cancel) {
  <footer>
    <button class="primary">"Save"</button>
    <button type="button" on.click={on.cancel()}>"Cancel"</button>
  </footer>
}
