// The page. Each screen is a view with an address, in one of the files that's imported here.
import calls { CallError }
import messages
import router
import site
import widgets/dialog
import ../../src/account
import ../../src/corrections
import ./layout { Layout, LobbyFrame, Shell }
import ./account_screen
import ./counter_screen
import ./log_screen
import ./method_screen
import ./people_screen
import ./rate_screens
import ./reset_screens
import ./results_screens
import ./sign_in { SignInForm }
import ./standings_screen
import ./visit_screen

// Nobody can tell a stray tap from a meant one, so no screen changes a purpose without asking.
claim before Server.corrections.change_purpose(_, _, _) { dialog.confirm returned true }

// Clerks share the store's computers, so what one has typed goes when they sign out.
const config = site.Config { erase_unsent_at_sign_out: true }

view Home() at "/" in Shell {
  live me = await Server.account.me()

  task go_to_first_screen {
    router.replace(if @me.is_manager { "/standings" } else { "/counter" })
  }
}

// This takes a screen's place if there's no such address, or if a query that the screen awaits is
// refused. It's drawn inside whichever of that screen's layouts could be loaded.
view ErrorPage(error: CallError) at else in Layout {
  // If a session has just ended, the layout is already offering a sign-in.
  if error.kind is :signed_out and not Server.session_ended {
    <LobbyFrame>
      <SignInForm/>
      <a class="button" href="/rate">{say(:for_customers)}</a>
    </LobbyFrame>
  } else {
    <div class="lobby stack"><h1>{error.message}</h1><a href="/">{say(:go_home)}</a></div>
  }
}

table Say       | text: Literal? {
  for_customers | `Here as a customer? Rate your visit`
  go_home       | `Go to the first screen`
}

Say is translated
