// The parts that questions and replies share.
import avatar { Avatar }
import browser
import icons { Icon }
import extra/code_view
import widgets/relative_time { RelativeTime }
import ../../share/post_format

pub view Byline(
  author: Str,
  email: Text?,
  is_moderator: Bool,
  verb: Str,
  at: Moment,
  is_asker: Bool = false,
) {
  <p class="byline">
    <Avatar name={author}/>
    <span class="signature">
      <Author name={author} is_moderator={is_moderator} is_asker={is_asker}/>
      <span>" {verb} " <RelativeTime at={at} is_past={true}/></span>
      if email is some(address) {
        <small class="email"><Icon name={icons.mail}/>{address}</small>
      }
    </span>
  </p>
}

// Anyone can take any name, so a post never shows one without its account's badges.
pub view Author(name: Str, is_moderator: Bool, is_asker: Bool = false) {
  <span class="author">
    <strong title={name}>{name}</strong>
    if is_moderator {
      <span class="badge moderator"><Icon name={icons.shield_check}/>"Moderator"</span>
    }
    if is_asker { <span class="badge primary">"Asker"</span> }
  </span>
}

pub view PostText(text: Str) {
  live can_fold = post_format.starts_folded(text)
  var is_unfolded = false

  if @can_fold and not @is_unfolded {
    <p class="post-text">{post_format.excerpt(text)}</p>
  } else {
    <Blocks text={text}/>
  }
  if @can_fold {
    <div>
      <button class="small" aria-expanded={@is_unfolded} on.click={@is_unfolded = not @is_unfolded}>
        if @is_unfolded { "Show less" } else { "Show all" }
      </button>
    </div>
  }
}

// Even ordinary posts can be too much to draw 51 times over. So until a post is near the screen,
// its code has no colors, a great deal of code is left as it was typed, and slow layout is put off.
view Blocks(text: Str) {
  live blocks = post_format.blocks_to_draw(text)
  live has_much = post_format.has_much_formatting(text)
  live is_watched =
    @has_much or @blocks.any(it => it is :code(language, _) and not language.is_empty())
  var is_near = false

  fn watch(element: HTMLElement) {
    observer = IntersectionObserver(
      entries => @is_near = entries.last()?.is_intersecting == true,
      root_margin: "100%",
    )

    observer.observe(element)
  }

  <div
    key={@is_watched}
    class="post-blocks"
    class.late-layout={post_format.is_slow_to_lay_out(text)}
    on.mount={if @is_watched { watch(element) }}
  >
    if @has_much and not @is_near {
      <Prose text={text}/>
    } else {
      for i, block in @blocks key i {
        match block {
          :prose(prose) => <Prose text={prose}/>
          :code(language, source) => <Code
            language={language}
            source={source}
            has_colors={@is_near}
          />
        }
      }
    }
  </div>
}

view Code(language: Str, source: Str, has_colors: Bool) {
  <code_view.Code
    text={source}
    language={if has_colors or language.is_empty() { language } else { "text" }}
    title={if has_colors { "" } else { language }}
    line_numbers={false}
    wrap={true}
  />
}

view Prose(text: Str) {
  <p class="post-text">
    for i, span in post_format.spans(text) key i {
      if span.is_link and safe_href(span.text) is some(address) {
        <a href={address} rel="nofollow ugc noreferrer">{span.text}</a>
      } else {
        {span.text}
      }
    }
  </p>
}

pub view FormatHint() {
  <small class="muted format-hint">"Put code or an error message between lines of ```."</small>
}

pub view EditorButtons(on.cancel) {
  <footer>
    <button class="primary">"Save"</button>
    <button type="button" on.click={on.cancel()}>"Cancel"</button>
  </footer>
}
