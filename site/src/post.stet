// The parts that questions and replies share, apart from their text, which is in post_text.stet.
import avatar { Avatar }
import icons { Icon }
import widgets/relative_time { RelativeTime }

pub view Byline(
  author: Str,
  email: Text?,
  is_moderator: Bool,
  verb: Str,
  at: Moment,
  is_asker: Bool = false,
) {
  <p class="byline">
    <Avatar name={author}/>
    <span class="signature">
      <Author name={author} is_moderator={is_moderator} is_asker={is_asker}/>
      <span>" {verb} " <RelativeTime at={at} is_past={true}/></span>
      if email is some(address) {
        <small class="email"><Icon name={icons.mail}/>{address}</small>
      }
    </span>
  </p>
}

// Anyone can take any name, so a post never shows one without its account's badges.
pub view Author(name: Str, is_moderator: Bool, is_asker: Bool = false) {
  <span class="author">
    <strong title={name}>{name}</strong>
    if is_moderator {
      <span class="badge moderator"><Icon name={icons.shield_check}/>"Moderator"</span>
    }
    if is_asker { <span class="badge primary">"Asker"</span> }
  </span>
}

pub view FormatHint() {
  <small class="muted format-hint">"Put code or an error message between lines of ```."</small>
}

pub view EditorButtons(on.cancel) {
  <footer>
    <button class="primary">"Save"</button>
    <button type="button" on.click={on.cancel()}>"Cancel"</button>
  </footer>
}
