// What a visitor sees: the idea of the app, and the form to sign in.
import icons { Icon }
import ./sign_in { SignInForm }

pub view Welcome() {
  <main class="welcome">
    <div class="stack">
      <Icon name={icons.folder_clock} class="emblem"/>
      <h1>"Days on Each Desk"</h1>
      <p class="muted">
        "The directorate's register of paper files. Every stay on a desk is added up, so sending a file away and back never resets its clock."
      </p>
      <p class="sum" aria-hidden="true">
        <span style.flex="5">"5"</span>
        <span style.flex="4">"4"</span>
        <span style.flex="3" class="current">"3"</span>
        <strong>"= 12 days"</strong>
      </p>
    </div>
    <SignInForm/>
  </main>
}
