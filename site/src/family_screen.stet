// Where a buyer chooses who can look at their offers.
import avatar { Avatar }
import icons { Icon }
import locale
import widgets/toasts
import ../../src/relatives { Relative }
import ./layout { Field, Shell }

view FamilyScreen() at "/family" in Shell {
  live allowed = await Server.relatives.list()

  <title>"Family"</title>
  <hgroup>
    <h1>"A second pair of eyes"</h1>
    <p>"Invite someone you trust to look at your offers. The decision stays yours."</p>
  </hgroup>
  <div class="columns">
    <section>
      <h2>"Who can look"</h2>
      if @allowed.is_empty() {
        <p class="empty">"You aren't sharing with any relatives."</p>
      }
      <ul class="list">
        for relative in @allowed { <RelativeRow relative={relative}/> }
      </ul>
    </section>
    <InvitationForm/>
  </div>
}

view RelativeRow(relative: Relative) {
  <li>
    <Avatar name={relative.name}/>
    <div>
      <strong>{relative.name}</strong>
      <small>"{relative.email}, since {locale.moment_date(relative.since)}"</small>
    </div>
    <button
      aria-label="Stop sharing with {relative.name}"
      on.click={
        await Server.relatives.stop_sharing(relative.id)
        toasts.show("{relative.name} can no longer look.")
      }
    >
      "Stop sharing"
    </button>
  </li>
}

view InvitationForm() {
  <form
    class="card"
    on.submit={
      await Server.relatives.invite(form)
      form.reset()
      toasts.show("We're emailing them an invitation.", kind: :success)
    }
  >
    <h2>"Invite a relative"</h2>
    <ul class="assurances">
      <li>
        <Icon name={icons.eye}/>
        "They can see your offers, contract and saved stays, with their guesses."
      </li>
      <li><Icon name={icons.ban}/>"They can never accept an offer, or change anything."</li>
      <li><Icon name={icons.lock}/>"You can stop sharing at any time."</li>
    </ul>
    <Field label="Their name" name="name" required autocomplete="off"/>
    <Field label="Their email" name="email" type="email" required autocomplete="off"/>
    <button class="primary">"Send invitation"</button>
  </form>
}
