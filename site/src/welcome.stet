// What a visitor sees in place of any screen that needs an account.
import ./sign_in { SignInForm }

pub view Welcome() {
  <main class="welcome">
    <section class="chalkboard stack">
      <h1>"Ready for the Board"</h1>
      <ol>
        <li>"Before class, tick the problems that you could solve at the board."</li>
        <li>"Your tutor locks the sheet, and someone who ticked each problem presents it."</li>
        <li>"Every tick counts toward passing, as long as you can make good on it."</li>
      </ol>
    </section>
    <SignInForm/>
  </main>
}
