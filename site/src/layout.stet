// What the screens share.
import avatar { Avatar }
import icons { Icon }
import router
import widgets/dialog
import widgets/toasts
import ../../src/account { Me }
import ../../src/queue
import ./sign_in { SignInAgain }

// Goes around every screen.
view Layout(children: view()) {
  <title>"A Home for Every Field"</title>
  if Server.session_ended { <SignInAgain/> }

  // An invisible screen keeps its typing and its scroll position.
  <div class.signed-out={Server.session_ended}>children()</div>
  <dialog.ConfirmDialog/>
  <toasts.ToastList/>

  // The last title wins, and the screen's may be private.
  if Server.session_ended { <title>"Sign in again"</title> }
}

// Goes around the screens that need no account.
pub view VisitorLayout(children: view()) in Layout { <Entrance>children()</Entrance> }

pub view Entrance(children: view()) {
  <div class="entrance">
    <header>
      <Icon name={icons.landmark}/>
      <h1>"A Home for Every Field"</h1>
      <p>
        "See what the catalog would lose in its move to the new system, and decide before it's lost."
      </p>
    </header>
    <main class="stack">children()</main>
  </div>
}

// Goes around the worksheet's screens.
pub view Shell(children: view()) in Layout {
  live me = await Server.account.me()

  // Shows what the others have done meanwhile.
  task live { await Server.follow_changes() }

  <div class="shell side">
    <header>
      <a class="brand" href="/"><Icon name={icons.landmark}/>"A Home for Every Field"</a>
      <nav>
        <a href="/" aria-current={current("")}><Icon name={icons.gauge}/>"Overview"</a>
        <a href="/old" aria-current={current("old")}><Icon name={icons.archive}/>"Old fields"</a>
        <a href="/new" aria-current={current("new")}><Icon name={icons.house}/>"New fields"</a>
        <a href="/map" aria-current={current("map")}><Icon name={icons.waypoints}/>"Map"</a>
        <ReviewLink me={@me}/>
        <a href="/history" aria-current={current("history")}>
          <Icon name={icons.history}/>"History"
        </a>
        if @me.may_administer {
          <a href="/people" aria-current={current("people")}><Icon name={icons.users}/>"People"</a>
        }
      </nav>
      <div class="row account">
        <a href="/account" aria-label="Your account">
          <Avatar name={@me.name}/>
          <span class="wide-only">{@me.name}<small>{@me.role.name}</small></span>
        </a>
        <button
          class="ghost icon end"
          aria-label="Sign out"
          title="Sign out"
          on.click={Server.sign_out("/")}
        >
          <Icon name={icons.log_out}/>
        </button>
      </div>
    </header>
    <main class="flow">children()</main>
  </div>
}

// Leads to whatever is waiting for this person, and says how much there is.
view ReviewLink(me: Me) {
  live counts = Server.queue.counts()
  live waiting = if me.may_decide {
    @counts?.awaiting else 0
  } else if me.may_propose {
    @counts?.sent_back else 0
  } else {
    0
  }

  <a
    href={if me.may_propose and @waiting > 0 { "/review?tray=sent_back" } else { "/review" }}
    aria-current={current("review")}
  >
    <Icon name={icons.stamp}/>
    "Review"
    if @waiting > 0 { <span class="badge warning end">"{@waiting}"</span> }
  </a>
}

fn current(section: Str) -> Literal? {
  if (router.segments().first() else "") == section { "page" } else { none }
}

// An input and its label. If what's typed is refused, Stet puts the reason after the label, inside
// the div.
pub view Labeled(label: Str, ...input) {<div><label>{label} <input .../></label></div>}
