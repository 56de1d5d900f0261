// What the screens share.
import avatar { Avatar }
import icons { Drawing, Icon }
import router
import widgets/dialog
import widgets/menus
import widgets/tooltips
import ../../src/account
import ./sign_in { SignInAgain }

// Goes around every screen, including the sign-in form.
pub view Layout(children: view()) {
  <title>"An Eye for Weight"</title>
  if Server.session_ended { <SignInAgain/> }

  // An invisible screen keeps its typing and its scroll position.
  <div class.signed-out={Server.session_ended}>children()</div>
  <dialog.ConfirmDialog/>
  <tooltips.Tooltips/>

  // The last title wins, and the screen's may be private.
  if Server.session_ended { <title>"Sign in again"</title> }
}

// Goes around the forms that a visitor can reach.
pub view Narrow(children: view()) in Layout { <main class="flow narrow">children()</main> }

// Goes around the screens that need an account.
pub view Shell(children: view()) in Layout {
  live id = await Server.account.my_id()
  live name = await Server.account.my_name()
  live is_auctioneer = await Server.account.is_auctioneer()

  // Lots close and readings come in while people are watching.
  task live { await Server.follow_changes() }

  <div class="shell">
    <header>
      <a class="brand" href="/"><Icon name={icons.weight}/>"An Eye for Weight"</a>
      <nav>
        <NavLink href="/" label="Sales" icon={icons.gavel} sections={["", "sales", "lots"]}/>
        if @is_auctioneer {
          <NavLink href="/trainees" label="Trainees" icon={icons.target} sections={["trainees"]}/>
          <NavLink href="/kinds" label="Kinds" icon={icons.tags} sections={["kinds"]}/>
          <NavLink href="/people" label="People" icon={icons.users} sections={["people"]}/>
        } else {
          <NavLink
            href="/trainees/{@id}"
            label="Your progress"
            icon={icons.target}
            sections={["trainees"]}
          />
        }
      </nav>
      <AccountMenu name={@name}/>
    </header>
    <main class="flow">children()</main>
  </div>
}

// The link is marked as current while the address begins with one of `sections`.
view NavLink(label: Str, icon: Drawing, sections: [Str], ...a) {
  live is_current = sections.has(router.segments().first() else "")

  <a aria-current={if @is_current { "page" }} ...>
    <Icon name={icon}/>{label}
  </a>
}

view AccountMenu(name: Str) {
  <menus.Menu class="ghost end" aria-label="Account menu">
    view label() {
      <Avatar name={name}/>
      <span class="wide-only">{name}</span>
    }
    <menus.MenuLink href="/account">"Your account"</menus.MenuLink>
    <menus.MenuItem on.click={Server.sign_out("/")}>"Sign out"</menus.MenuItem>
  </menus.Menu>
}

pub view BackLink(label: Str, ...a) {
  <a class="back-link" ...><Icon name={icons.arrow_left}/>{label}</a>
}

// An input and its label. If what's typed is refused, Stet puts the reason after the label, inside
// the div.
pub view Field(label: Str, ...input) {<div><label>{label} <input .../></label></div>}
