// The coordinators' list of accounts. For anyone else the query is refused, and they get the error
// page.
import avatar { Avatar }
import icons { Icon }
import widgets/menus { Menu, MenuItem }
import widgets/relative_time { RelativeTime }
import widgets/toasts
import ../../share/keys
import ../../share/roles { Role }
import ../../src/people { Person }
import ./layout { Field, RoleBadge, Shell }

// In a smaller panel, a block says too much about who marked the word.
const least_private_panel = 4

view PeopleScreen() at "/people" in Shell {
  live everyone = await Server.people.list()
  live panel_size =
    @everyone.count(it => it.role is :panel and not it.is_invited and not it.is_disabled)

  <title>"People"</title>
  <header>
    <hgroup>
      <h1>"People"</h1>
      <p>"Only those whom you invite can read the forum."</p>
    </hgroup>
  </header>
  if @panel_size < least_private_panel {
    <p class="alert warning">
      "The panel has {@panel_size.with_noun("active member", "active members")}. With fewer than {least_private_panel}, researchers could guess who marked a word."
    </p>
  }
  <InvitationForm/>
  <ul class="list people">
    for person in @everyone.sorted_by(it => (-it.role.rank(), keys.alphabetical(Str(it.name)))) {
      <PersonRow person={person}/>
    }
  </ul>
  <p class="hint">
    "Marking words and checking explanations are secret, so they don't count as taking part."
  </p>
}

view InvitationForm() {
  <form
    class="card"
    on.submit={
      await Server.people.invite(form)
      form.reset()
      toasts.show("We've emailed them a link.", kind: :success)
    }
  >
    <h2>"Invite someone"</h2>
    <div class="invitation">
      <Field label="Their name" name="name" required autocomplete="off"/>
      <Field label="Their email" name="email" type="email" required autocomplete="off"/>
      <label>
        "Their role"
        <select name="role">
          for role in Role.all key role {
            <option value={role}>{role.title()}</option>
          }
        </select>
      </label>
    </div>
    <p class="hint">
      "A coordinator is a researcher who can also change anyone's role, including yours."
    </p>
    <footer><button class="primary">"Invite"</button></footer>
  </form>
}

view PersonRow(person: Person) {
  <li tabindex="-1">
    <Avatar name={Str(person.name)}/>
    <div>
      <div class="row">
        {person.name}
        <RoleBadge role={person.role}/>
        if person.is_invited { <span class="badge warning">"Invited"</span> }
        if person.is_disabled { <span class="badge danger">"Disabled"</span> }
        if person.is_quiet { <span class="badge warning">"Quiet"</span> }
      </div>
      <small>{person.email}</small>
      <div class="took-part muted">
        if person.last_took_part is some(time) {
          "Last took part "
          <RelativeTime at={time} is_past={true}/>
        } else {
          "Hasn't taken part yet"
        }
      </div>
    </div>
    if person.may_change { <PersonMenu person={person}/> }
  </li>
}

view PersonMenu(person: Person) {
  <Menu class="ghost icon" aria-label="Change {person.email}">
    view label() { <Icon name={icons.ellipsis}/> }
    for role in Role.all.filter(it => it != person.role) key role {
      <MenuItem on.click={Server.people.set_role(person.id, role)}>
        "Make a {role.title().lower_ascii()}"
      </MenuItem>
    }
    <MenuItem on.click={Server.people.set_disabled(person.id, not person.is_disabled)}>
      if person.is_disabled { "Enable" } else { "Disable" }
    </MenuItem>
    if person.is_invited {
      <MenuItem on.click={Server.people.withdraw(person.id)}>"Withdraw the invitation"</MenuItem>
    }
  </Menu>
}
