// What a visitor sees: what the course is, beside the form for signing in.
import ../../share/milestones { Milestone }
import ./drawings { Plant }
import ./sign_in { SignInForm }

table step(milestone: Milestone) -> Str {
  :sown     => "Choose a crop, and record the day that you sow it."
  :sprouted => "Your deadlines follow from what your plants do."
  :flowered => "Report on each one, and hear back from a mentor."
}

pub view Welcome() {
  <main class="welcome">
    <div class="stack">
      <h1>"Homework from Sowing Day"</h1>
      <p class="lead muted">
        "A beginners' gardening course that goes at the pace of your own plot."
      </p>
    </div>
    <SignInForm/>
    <ol class="stack bare-list">
      for milestone in Milestone.all {
        <li><Plant kind={:flowers} stage={milestone}/>{step(milestone)}</li>
      }
    </ol>
  </main>
}
