// Drawing the text of a question or a reply. share/post_drawing.stet says what's folded or delayed.
import browser
import extra/code_view
import ../../share/post_drawing { Plan }
import ../../share/post_format { Block }

pub view PostText(text: Str) {
  live first_plan = post_drawing.plan_unless_folded(text)
  var is_unfolded = false

  if @first_plan is some(plan) {
    <WholePost text={text} plan={plan}/>
  } else {
    if @is_unfolded {
      <WholePost text={text} plan={post_drawing.plan(text)}/>
    } else {
      <p class="post-text">{post_format.excerpt(text)}</p>
    }
    <div>
      <button class="small" aria-expanded={@is_unfolded} on.click={@is_unfolded = not @is_unfolded}>
        if @is_unfolded { "Show less" } else { "Show all" }
      </button>
    </div>
  }
}

// Even ordinary posts can be too much to draw 51 times over, so three kinds of work can wait until
// a post is near the screen. The browser delays layout by itself, for the class `late-layout`. The
// blocks and their colors wait for `is_near`.
view WholePost(text: Str, plan: Plan) {
  var is_near = false

  <NearnessWatcher
    class="post-blocks"
    class.late-layout={plan.delays_layout}
    is_needed={plan.delays_blocks or plan.delays_colors}
    is_near={edit @is_near}
  >
    if plan.delays_blocks and not @is_near {
      <Prose text={text}/>
    } else {
      <Blocks blocks={plan.blocks} has_colors={@is_near}/>
    }
  </NearnessWatcher>
}

// A div that says whether it's within a screen's height of being seen, if that's needed.
view NearnessWatcher(is_needed: Bool, edit is_near: Bool, children: view(), ...div) {
  fn watch(element: HTMLElement) {
    observer = IntersectionObserver(
      entries => @is_near = entries.last()?.is_intersecting == true,
      root_margin: "100%",
    )

    observer.observe(element)
  }

  // An element mounts only once. The key makes a new one if an edit gives a post work to delay.
  <div key={is_needed} on.mount={if is_needed { watch(element) }} ...>
    children()
  </div>
}

view Blocks(blocks: [Block], has_colors: Bool) {
  for i, block in blocks key i {
    match block {
      :prose(text) => <Prose text={text}/>
      :code(language, source) => <Code language={language} source={source} has_colors={has_colors}/>
    }
  }
}

// code_view has no switch for colors, and labels a block with its title or else its language. So to
// go without colors and keep the label, the language is "text" and the real one is the title.
view Code(language: Str, source: Str, has_colors: Bool) {
  <code_view.Code
    text={source}
    language={if has_colors or language.is_empty() { language } else { "text" }}
    title={if has_colors { "" } else { language }}
    line_numbers={false}
    wrap={true}
  />
}

view Prose(text: Str) {
  <p class="post-text">
    for i, span in post_format.spans(text) key i {
      if span.is_link and safe_href(span.text) is some(address) {
        <a href={address} rel="nofollow ugc noreferrer">{span.text}</a>
      } else {
        {span.text}
      }
    }
  </p>
}
