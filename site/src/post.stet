// The parts that questions and replies share.
import avatar { Avatar }
import icons { Icon }
import extra/code_view
import widgets/relative_time { RelativeTime }
import ../../share/post_format

pub view Byline(author: Str, is_moderator: Bool, verb: Str, at: Moment, is_asker: Bool = false) {
  <p class="byline">
    <Avatar name={author}/>
    <span class="signature">
      <Author name={author} is_moderator={is_moderator} is_asker={is_asker}/>
      <span>" {verb} " <RelativeTime at={at} is_past={true}/></span>
    </span>
  </p>
}

// Anyone can take any name, so a post never shows one without its account's badges.
pub view Author(name: Str, is_moderator: Bool, is_asker: Bool = false) {
  <span class="author">
    <strong title={name}>{name}</strong>
    if is_moderator {
      <span class="badge moderator"><Icon name={icons.shield_check}/>"Moderator"</span>
    }
    if is_asker { <span class="badge primary">"Asker"</span> }
  </span>
}

pub view PostText(text: Str) {
  for i, block in post_format.blocks(text) key i {
    match block {
      :prose(prose) => <Prose text={prose}/>
      :code(language, source) => <code_view.Code
        text={source}
        language={language}
        line_numbers={false}
        wrap={true}
      />
    }
  }
}

view Prose(text: Str) {
  <p class="post-text">
    for i, span in post_format.spans(text) key i {
      if span.is_link and safe_href(span.text) is some(address) {
        <a href={address} rel="nofollow ugc noreferrer">{span.text}</a>
      } else {
        {span.text}
      }
    }
  </p>
}

pub view FormatHint() {
  <small class="muted format-hint">"Put code or an error message between lines of ```."</small>
}

pub view EditorButtons(on.cancel) {
  <footer>
    <button class="primary">"Save"</button>
    <button type="button" on.click={on.cancel()}>"Cancel"</button>
  </footer>
}
