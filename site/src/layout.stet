// The frames that go around the screens.
import avatar { Avatar }
import icons { Icon }
import locale
import messages
import router
import widgets/dialog
import widgets/tooltips
import ../../src/account
import ./sign_in { SignInAgain }

// Goes around every screen.
pub view Layout(children: view()) {
  <title>{say(:app_name)}</title>
  if Server.session_ended { <SignInAgain/> }

  // An invisible screen keeps its typing and its scroll position.
  <div class.signed-out={Server.session_ended}>children()</div>

  // The last title wins, and the screen's may be private.
  if Server.session_ended { <title>{say(:app_name)}</title> }
}

// Goes around the screens that need no account.
pub view Lobby(children: view()) in Layout { <LobbyFrame>children()</LobbyFrame> }

pub view LobbyFrame(children: view()) {
  <main class="lobby stack">
    <header class="row"><Brand/><LanguageLink/></header>
    children()
  </main>
}

// Goes around the screens for clerks and managers.
pub view Shell(children: view()) in Layout {
  live me = await Server.account.me()

  task live { await Server.follow_changes() }

  <div class="shell">
    <header>
      <Brand/>
      <nav>
        if @me.is_manager {
          <NavLink to="standings"><Icon name={icons.list_ordered}/>{say(:standings)}</NavLink>
        }
        <NavLink to="counter"><Icon name={icons.store}/>{say(:counter)}</NavLink>
        <NavLink to="visits"><Icon name={icons.message_square_text}/>{say(:visits)}</NavLink>
        <NavLink to="results"><Icon name={icons.star}/>{say(:results)}</NavLink>
        if @me.is_manager {
          <NavLink to="people"><Icon name={icons.users}/>{say(:people)}</NavLink>
        }
      </nav>
      <div class="row">
        <LanguageLink/>
        <a
          href="/how-it-works"
          class="button ghost icon"
          aria-label={say(:method)}
          data-tip={say(:method)}
        >
          <Icon name={icons.info}/>
        </a>
        <a href="/account" class="account-link" aria-label={say(:account)}>
          <Avatar name={@me.name}/>
        </a>
      </div>
    </header>
    <main class="flow">children()</main>
  </div>
  <dialog.ConfirmDialog/>
  <tooltips.Tooltips/>
}

view Brand() {
  <a class="brand" href="/" aria-label={say(:app_name)}>
    <Icon name={icons.scale}/><span>{say(:app_name)}</span>
  </a>
}

view LanguageLink() {
  if locale.language().starts_with("ko") {
    <a class="button ghost small" href={here_in("en")} lang="en">"English"</a>
  } else {
    <a class="button ghost small" href={here_in("ko")} lang="ko">"한국어"</a>
  }
}

// The query may have a month, and the fragment an invitation's code.
fn here_in(language: Str) -> Href {
  if router.fragment().is_empty() { return router.with_current_query("?lang={language}") }
  router.with_current_query("?lang={language}#{router.fragment()}")
}

view NavLink(to: Str, children: view()) {
  <a href="/{to}" aria-current={if router.segments().first() == to { "page" }}>
    children()
  </a>
}

table Say   | text: Literal? {
  app_name  | `Same Customers`
  standings | `Standings`
  counter   | `Counter`
  visits    | `Visits`
  results   | `My results`
  people    | `People`
  method    | `How it works`
  account   | `Your account`
}

Say is translated
