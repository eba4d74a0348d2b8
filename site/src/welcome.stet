// What a visitor sees.
import icons { Icon }
import ./sign_in { SignInForm }

pub view Welcome() {
  <main class="welcome">
    <div class="stack">
      <Icon name={icons.snowflake} class="emblem"/>
      <h1>"Last Release Before Freeze"</h1>
      <p>
        "More changes want aboard than there are hours to verify them. Skip the meeting: every team gets the same credits and bids in secret, and the best-backed set that fits gets in."
      </p>
    </div>
    <SignInForm/>
  </main>
}
