// The frames that go around the screens.
import avatar { Avatar }
import icons { Icon }
import router
import widgets/dialog
import widgets/menus
import widgets/toasts
import widgets/tooltips
import ../../src/account
import ../../src/backlog
import ../../src/updates
import ./sign_in { SignInAgain }

// Goes around every screen.
pub view Layout(children: view()) {
  <title>"Every Way of Asking"</title>
  if Server.session_ended { <SignInAgain/> }

  // An invisible screen keeps its typing and its scroll position.
  <div class.signed-out={Server.session_ended}>children()</div>

  // The last title wins, and the screen's may be private.
  if Server.session_ended { <title>"Sign in again"</title> }
}

// Goes around the screens that need no account.
pub view Plain(children: view()) in Layout { <main class="flow narrow">children()</main> }

// Goes around the members' screens.
pub view Shell(children: view()) in Layout {
  live name = await Server.account.my_name()
  live is_moderator = await Server.account.is_moderator()
  live waiting = await Server.backlog.count()
  live unread = await Server.updates.count()
  live to_review = @waiting.wordings + @waiting.flags

  task live { await Server.follow_changes() }

  <div class="shell">
    <header>
      <a class="brand" href="/" aria-label="Every Way of Asking">
        <Icon name={icons.messages_square}/><span class="brand-name">"Every Way of Asking"</span>
      </a>
      <nav>
        <a href="/" aria-current={current("")}><Icon name={icons.search}/>"Ask"</a>
        <a href="/threads" aria-current={current("threads")}><Icon name={icons.list}/>"Threads"</a>
        <a href="/updates" aria-current={current("updates")}>
          <Icon name={icons.bell}/>
          "Updates"
          if @unread > 0 { <span class="badge primary">{@unread}</span> }
        </a>
        <a href="/wordings" aria-current={current("wordings")}>
          <Icon name={icons.quote}/>"Your wordings"
        </a>
        if @is_moderator {
          <a href="/review" aria-current={current("review")}>
            <Icon name={icons.inbox}/>
            "Review"
            if @to_review > 0 { <span class="badge primary">{@to_review}</span> }
          </a>
          <a href="/hard-to-find" aria-current={current("hard-to-find")}>
            <Icon name={icons.search_x}/>"Hard to find"
          </a>
        }
      </nav>
      <div class="row"><AccountMenu name={@name} is_moderator={@is_moderator}/></div>
    </header>
    <main class="flow">children()</main>
  </div>
  <dialog.ConfirmDialog/>
  <toasts.ToastList/>
  <tooltips.Tooltips/>
}

fn current(section: Str) -> Literal? {
  if (router.segments().first() else "") == section { "page" } else { none }
}

view AccountMenu(name: Str, is_moderator: Bool) {
  <menus.Menu aria-label="Account menu" class="ghost">
    view label() {
      <Avatar name={name}/>
      <span class="wide-only own-name">{name}</span>
    }
    <menus.MenuLink href="/account">"Your account"</menus.MenuLink>
    if is_moderator { <menus.MenuLink href="/people">"People"</menus.MenuLink> }
    <menus.MenuItem on.click={Server.sign_out("/")}>"Sign out"</menus.MenuItem>
  </menus.Menu>
}

// An input and its label. If what's typed is refused, Stet puts the reason after the label, inside
// the div.
pub view Field(label: Str, ...input) {<div><label>{label} <input .../></label></div>}
