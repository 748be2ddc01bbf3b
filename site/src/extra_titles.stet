// The other ways in which a thread has been asked.
import icons { Icon }
import widgets/dialog
import ../../src/review
import ../../src/titles { Attached, Titles }
import ./title_views { ThreadLink, TitleText, in_quotes, or_no_title }

pub view ExtraTitles(attached: Titles, may_moderate: Bool) {
  <div class="stack">
    <h2>"Also asked as"</h2>
    if attached.duplicates.is_empty() and attached.wordings.is_empty() {
      <p class="muted">"No other wordings have been attached yet."</p>
    }
    <ul class="bubbles extra-titles" tabindex="-1">
      for duplicate in attached.duplicates {
        <li><ThreadLink id={duplicate.id} title={duplicate.title}/></li>
      }
      for title in attached.wordings {
        <li>
          <span><TitleText title={title.text}/></span>
          if may_moderate { <DetachButton title={title}/> }
        </li>
      }
    </ul>
  </div>
}

view DetachButton(title: Attached) {
  <button
    class="ghost icon small"
    aria-label="Take off {or_no_title(title.text)}"
    data-tip="Take off"
    on.click={
      detail = "The search will no longer use {in_quotes(title.text)}."
      if await dialog.confirm(
        "Take this title off?",
        detail,
        accept: "Take off",
        is_destructive: true,
      ) {
        await Server.review.detach(title.id)
      }
    }
  >
    <Icon name={icons.x}/>
  </button>
}
