// The leaders' list of accounts. For anyone else the query is refused, and they get the error page.
import avatar { Avatar }
import widgets/dialog
import ../../src/people { Person }
import ../../src/roles { Role }
import ./layout { Field, Heading, Shell }

view PeopleScreen() at "/people" in Shell {
  live everyone = await Server.people.list()

  <Heading
    title="People"
    about="Anyone who creates an account waits here, and sees nothing until you let them in."
  />
  <div class="columns">
    <section class="wide">
      <h2>"Accounts"</h2>
      <ul class="list people">
        for person in @everyone.sorted_by(it => (it.is_disabled, it.role is not :waiting)) {
          <PersonRow person={person}/>
        }
      </ul>
    </section>
    <section><h2>"Invite someone"</h2><InvitationForm/></section>
  </div>
}

view InvitationForm() {
  <form
    on.submit={
      await Server.people.invite(form)
      form.reset()
    }
  >
    <Field label="Their name" name="name" required autocomplete="off"/>
    <Field label="Their email" name="email" type="email" required autocomplete="off"/>
    <label>
      "Their role"
      <select name="role">
        <option value="engineer">"Engineer"</option>
        <option value="leader">"Leader"</option>
      </select>
    </label>
    <p class="muted">"A leader can demote or disable any other leader, including you."</p>
    <button class="primary">"Invite"</button>
  </form>
}

view PersonRow(person: Person) {
  <li tabindex="-1">
    <Avatar name={person.name}/>
    <div>
      {person.name}
      <small>
        <strong class.warning={person.role is :waiting}>{person.role.label}</strong>
        if person.is_invited { ", invited" }
        if person.is_disabled { ", disabled" }
        " · {person.email}"
      </small>
    </div>
    if person.may_change { <PersonButtons person={person}/> }
  </li>
}

const leaders_powers = "They'll be able to dismiss rough reports, and to demote or disable you."

view PersonButtons(person: Person) {
  (role, words, spoken) = match person.role {
    :waiting => (Role.engineer, "Let in", "Let {person.email} in")
    :engineer => (Role.leader, "Make leader", "Make {person.email} a leader")
    :leader => (Role.engineer, "Make engineer", "Make {person.email} an engineer")
  }

  <button
    class="small"
    aria-label={spoken}
    on.click={
      if role is not :leader
          or await dialog.confirm(
            "Make {person.name} a leader?",
            detail: leaders_powers,
            accept: "Make leader",
          ) {
        await Server.people.set_role(person.id, role)
      }
    }
  >
    {words}
  </button>

  verb = if person.is_disabled { "Enable" } else { "Disable" }

  <button
    class="small ghost"
    aria-label="{verb} {person.email}"
    on.click={await Server.people.set_disabled(person.id, not person.is_disabled)}
  >
    {verb}
  </button>
  if person.is_invited {
    <button
      class="small ghost"
      aria-label="Delete {person.email}"
      on.click={await Server.people.withdraw(person.id)}
    >
      "Delete"
    </button>
  }
}
