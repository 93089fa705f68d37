// The frames that go around the screens.
import avatar { Avatar }
import icons { Icon }
import widgets/dialog
import widgets/toasts
import widgets/tooltips
import /src/account
import ./dunes { Dunes }
import ./sign_in { SignInAgain }

// Goes around every screen.
pub view Layout(children: view()) {
  <title>"Follow My Desert Race"</title>
  if Server.session_ended { <SignInAgain/> }

  // An invisible screen keeps its typing and its scroll position.
  <div class.signed-out={Server.session_ended}>children()</div>

  // The last title wins, and the screen's may be private.
  if Server.session_ended { <title>"Sign in again"</title> }
}

// Goes around the screens that need no account.
pub view Outside(children: view()) in Layout { <Doorway>children()</Doorway> }

// This isn't a layout itself, since the sign-in form gets only those of the screen that it
// replaces.
pub view Doorway(children: view()) {
  <div class="doorway">
    <aside class="sky">
      <Dunes/>
      <p class="slogan">"Follow My Desert Race"</p>
      <p>
        "The crew logs each marker. Family and sponsors follow along. The runner decides who sees what, and how soon."
      </p>
    </aside>
    <main class="stack">children()</main>
  </div>
}

// Goes around the screens that need an account, and keeps them up to date.
pub view Shell(children: view()) in Layout {
  live name = await Server.account.my_name()

  task live { await Server.follow_changes() }

  <div class="shell">
    <header>
      <a class="brand" href="/"><Icon name={icons.footprints}/>"Follow My Desert Race"</a>
      <div class="row end">
        <a class="row account" href="/account" aria-label="Your account">
          <Avatar name={@name}/>
          <span class="wide-only">{@name}</span>
        </a>
        <button class="ghost small" on.click={Server.sign_out("/")}>"Sign out"</button>
      </div>
    </header>
    children()
  </div>
  <dialog.ConfirmDialog/>
  <toasts.ToastList/>
  <tooltips.Tooltips/>
}

// For a screen that's mostly one form.
pub view Narrow(children: view()) in Shell { <main class="flow narrow">children()</main> }
