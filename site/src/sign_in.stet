// Signing in, which loads the page afresh at the same address.
import ../../src/account
import ./layout { Field, Logo }

pub view Welcome() {
  live has_secretary = Server.account.has_secretary()

  <main class="welcome">
    <div class="pitch">
      <div class="coins"><Logo/> <Logo/> <Logo/></div>
      <h1>"Save Your Say"</h1>
      <p>
        "You have one vote on every question that your club asks, and a few bonus votes to last the year. Save them for what matters most to you."
      </p>
      <p class="muted">"New here? Ask your club's secretary for an invitation."</p>
      if @has_secretary == false {
        <p class="alert warning">
          "This club has no secretary yet. To add one, start the server with ADMIN_EMAIL and ADMIN_PASSWORD set."
        </p>
      }
    </div>
    <SignInForm/>
  </main>
}

view SignInForm() {
  <form class="card sign-in" on.submit={await Server.account.sign_in(form)}>
    <Field label="Email" name="email" type="email" required autocomplete="username"/>
    <Field
      label="Password"
      name="password"
      type="password"
      required
      autocomplete="current-password"
    />
    <button class="primary">"Sign in"</button>
    // This loads a new page, so that SignInAgain doesn't stay over it.
    <a href="/forgot-password" rel="external">"Forgot your password?"</a>
  </form>
}

// For a session that ends while a screen is open. The same member signs in with no reload.
pub view SignInAgain() {
  // Escape does nothing, since there's no screen to go back to.
  <dialog aria-label="Sign in again" class="sign-in-again" on.cancel={}>
    <SignInForm/>

    // This follows the form so that it doesn't get the focus, where a typed space would press it.
    <div class="row">
      <p>"Your session has ended."</p>
      <button class="end" on.click={Nav.reload()}>"Continue as a visitor"</button>
    </div>
  </dialog>
}
