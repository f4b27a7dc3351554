// Where a class's link or code leads.
import icons { Icon }
import router
import ../../src/account
import ../../src/enrollment
import ./layout { Shell }

view JoinScreen(code: Text) at "/join/{code}" in Shell {
  live invitation = await Server.enrollment.invitation(code)
  live name = await Server.account.my_name()

  <title>"Join {@invitation.title}"</title>
  <div class="card stack short-form centered">
    <span class="emblem"><Icon name={icons.graduation_cap}/></span>
    <hgroup>
      <h1>{@invitation.title}</h1>
      <p>"{@invitation.instructor} is making teams of {@invitation.sizes.describe()}."</p>
    </hgroup>
    if @invitation.has_joined {
      <p>"You're already in this class."</p>
      <a class="button primary" href="/classes/{@invitation.class_id}">"Open it"</a>
    } else if @invitation.refusal is some(reason) {
      <p class="alert warning">{reason}</p>
    } else {
      // allow(unchecked-edit): the account's name is only a suggestion, and isn't replaced.
      <form
        on.submit={
          id = await Server.enrollment.join(code, form)
          router.replace("/classes/{id}")
        }
      >
        <div>
          <label>"Your name in this class" <input name="name" value={@name} required/></label>
        </div>
        <p class="muted">
          "Classmates will find you by this name. Your instructor, and later your teammates, will also see your email address."
        </p>
        <button class="primary">"Join the class"</button>
      </form>
    }
  </div>
}
