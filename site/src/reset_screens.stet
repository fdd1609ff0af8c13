// A form that asks for a link by email, and the form that a reset link or an invitation opens.
import router
import ../../src/account
import ../../src/reset
import ./layout { Field, VisitorLayout }
import ./sign_out

view ForgotPassword() at "/forgot-password" in VisitorLayout {
  var is_sent = false

  <title>"Forgot your password?"</title>
  <h1>"Forgot your password?"</h1>
  <form
    class="card"
    on.submit={
      @is_sent = false
      await Server.reset.send_link(form)
      @is_sent = true
    }
  >
    <Field label="Email" name="email" type="email" required autocomplete="email" autofocus/>
    <button class="primary">"Send a link"</button>
    <p role="status">
      if @is_sent {
        "If that address has an account, a link is on its way. We send at most one every ten minutes. If your invitation has expired, ask to be invited again."
      }
    </p>
    <a href="/">"Back"</a>
  </form>
}

// The mailed link is /reset#CODE. Opening a second one in the same tab changes only the code.
view ChoosePassword() at "/reset" in VisitorLayout {
  var is_set = false

  <title>"Choose a password"</title>
  <h1>"Choose a password"</h1>
  if @is_set and router.fragment().is_empty() {
    <p role="status">"Your password has been set."</p>
    <SignInWithIt/>
  } else {
    <form
      class="card"
      on.submit={
        await Server.reset.set_password(router.fragment(), form)
        @is_set = true
        router.replace("/reset")
      }
    >
      <Field label="Password" name="password" type="password" required autocomplete="new-password"/>
      <button class="primary">"Set password"</button>
      <a href="/forgot-password">"Get a new link"</a>
    </form>
  }
}

// A sign-out erases the work that's kept on the device, so only someone else is given one. Setting
// the password ended all of its owner's sessions, so that's anyone who is still signed in.
view SignInWithIt() {
  var is_someone_else_here: Bool? = none

  // This can't wait for the press, since the owner may have signed in at another tab by then.
  task ask {
    @is_someone_else_here = await Server.account.is_signed_in() catch _ { none }
  }

  action go() {
    skip if running

    if @is_someone_else_here else await Server.account.is_signed_in() {
      sign_out.erase_and_leave()
    } else {
      router.replace("/")
      Nav.reload()
    }
  }

  <button class="primary" autofocus on.click={go()}>"Sign in with it"</button>
}
