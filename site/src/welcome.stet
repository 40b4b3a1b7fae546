// What someone sees before they sign in.
import icons { Icon }
import ./layout { app_name }
import ./sign_in { SignInForm }

pub view Welcome() {
  <main class="welcome">
    <div class="stack">
      <Icon name={icons.trees} class="seal"/>
      <h1>{app_name}</h1>
      <p class="lead">"Before you move in, see what you'd get back if you ever moved out."</p>
      <ul class="assurances">
        <li><Icon name={icons.chart_line}/>"Compare your offers for any length of stay."</li>
        <li><Icon name={icons.heart_handshake}/>"Invite a relative to look them over."</li>
        <li><Icon name={icons.lock}/>"Sales staff can't see the years that you try."</li>
      </ul>
    </div>
    <div class="stack">
      <SignInForm/>
      <p class="muted sign-in">"No account yet? Ask the village's sales team to invite you."</p>
    </div>
  </main>
}
