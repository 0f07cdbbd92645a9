// What a visitor sees: how the line works, and the way in.
import icons { Icon }
import router
import ./sign_in { SignInForm }

pub view Welcome() {
  <main class="welcome">
    <hgroup>
      <p class="eyebrow">"The Book Club Line"</p>
      <h1>"Read at your own pace. Talk at everyone's."</h1>
    </hgroup>
    <div class="stack way-in">
      if router.segments().first() == "join" {
        <p class="alert success">
          "You've been invited to a club. Sign in or create an account to join it."
        </p>
      }
      <SignInForm/>
    </div>
    <div>
      <div class="spines" aria-hidden="true">
        for chapter in 1..=10 {
          <span class.open={chapter <= 4} class.last-open={chapter == 4}>"{chapter}"</span>
        }
      </div>
      <ul>
        <li>
          <Icon name={icons.lock}/>
          <p>
            <b>"Write while it's fresh. "</b>
            "A comment beyond your club's line is sealed, and only you can see it."
          </p>
        </li>
        <li>
          <Icon name={icons.users}/>
          <p>
            <b>"Get there together. "</b>
            "When enough of you have finished a chapter, the host moves the line and its comments open."
          </p>
        </li>
        <li>
          <Icon name={icons.ticket}/>
          <p><b>"Busy week? "</b>"Once in each book, you can hold the line for three days."</p>
        </li>
      </ul>
    </div>
  </main>
}
