// The manager's list of accounts. For anyone else the query is refused, and they get the error
// page.
import avatar { Avatar }
import editing { Draft }
import icons { Icon }
import messages
import widgets/dialog { Dialog }
import widgets/menus { Menu, MenuItem }
import ../../src/people { Invitation, Person }
import ../../src/roles { Role }
import ./email_field { EmailField }
import ./field { Field }
import ./layout { Shell }

view PeopleScreen() at "/people" in Shell {
  live everyone = await Server.people.list()
  var withdrawn = List<Invitation>()

  <title>{say(:title)}</title>
  <h1>{say(:title)}</h1>
  <WithdrawnNotice invitations={@withdrawn}/>
  <div class="columns">
    <ul class="list wide">
      for person in @everyone {
        <PersonRow person={person} on.withdraw={@withdrawn.extend(value)}/>
      }
    </ul>
    <div><InvitationForm/></div>
  </div>
}

// This isn't a toast or a dialog, since it has to stay while the honest ones are typed in again.
// Taking the focus brings it into sight from far down the list.
view WithdrawnNotice(invitations: [Invitation]) {
  if not invitations.is_empty() {
    <div
      class="alert warning withdrawn"
      role="alert"
      tabindex="-1"
      autofocus
      key={invitations.size}
    >
      <div>
        <p>{say(:withdrawn)}</p>
        <ul>
          for i, invitation in invitations key i {
            <li>"{invitation.name} · {invitation.email} · {role_name(invitation.role)}"</li>
          }
        </ul>
      </div>
    </div>
  }
}

view InvitationForm() {
  <form
    class="card"
    on.submit={
      await Server.people.invite(form)
      form.reset()
    }
  >
    <hgroup><h2>{say(:invite_someone)}</h2><p>{say(:invite_hint)}</p></hgroup>
    <Field label={say(:their_name)} name="name" required autocomplete="off"/>
    <EmailField label={say(:their_email)} autocomplete="off"/>
    <label>
      {say(:their_role)}
      <select name="role">
        for role in Role.all { <option value={role}>{role_name(role)}</option> }
      </select>
    </label>
    <small class="muted">{say(:manager_warning)}</small>
    <button class="primary">{say(:invite)}</button>
  </form>
}

view PersonRow(person: Person, on.withdraw: List<Invitation>) {
  <li tabindex="-1">
    <Avatar name={person.name}/>
    <div>{person.name}<small>{person.email}</small></div>
    if person.is_invited { <span class="badge warning">{say(:invited)}</span> }
    if person.is_disabled { <span class="badge danger">{say(:disabled)}</span> }
    <span class="badge">{role_name(person.role)}</span>
    <PersonMenu person={person} on.withdraw={on.withdraw(value)}/>
  </li>
}

view PersonMenu(person: Person, on.withdraw: List<Invitation>) {
  var is_renaming = false

  <Menu class="ghost icon" aria-label={say(:change(person.email))}>
    view label() { <Icon name={icons.ellipsis}/> }
    <MenuItem on.click={@is_renaming = true}>{say(:rename)}</MenuItem>
    if person.may_change {
      <AccountActions person={person} on.withdraw={on.withdraw(value)}/>
    }
  </Menu>
  if @is_renaming {
    <RenameDialog person={person} on.close={@is_renaming = false}/>
  }
}

view RenameDialog(person: Person, on.close) {
  var draft = Draft.of(person.name)

  <Dialog aria-label={say(:rename)} on.close={on.close()}>
    <form
      edits={edit @draft}
      key={person.id}
      on.submit={
        await Server.people.rename(person.id, form)
        on.close()
      }
    >
      <Field label={say(:new_name)} value={edit @draft} required autofocus/>
      <footer>
        <button type="button" on.click={on.close()}>{say(:cancel)}</button>
        <button class="primary">{say(:save)}</button>
      </footer>
    </form>
  </Dialog>
}

view AccountActions(person: Person, on.withdraw: List<Invitation>) {
  for role in Role.all if role != person.role {
    <MenuItem
      on.click={
        withdrawn = await Server.people.set_role(person.id, role)
        await on.withdraw(withdrawn)
      }
    >
      {say(if role is :manager { :make_manager } else { :make_clerk })}
    </MenuItem>
  }
  <MenuItem
    on.click={
      withdrawn = await Server.people.set_disabled(person.id, not person.is_disabled)
      await on.withdraw(withdrawn)
    }
  >
    {say(if person.is_disabled { :enable } else { :disable })}
  </MenuItem>
  if person.is_invited {
    <MenuItem on.click={await Server.people.withdraw(person.id)}>{say(:withdraw)}</MenuItem>
  }
}

fn role_name(role: Role) -> Text {
  say(if role is :manager { :manager } else { :clerk })
}

table Say             | text: Literal? {
  title               | `People`
  invite_someone      | `Invite someone`
  invite_hint         | `They'll get an email with a link to choose a password.`
  their_name          | `Their name`
  their_email         | `Their email`
  their_role          | `Their role`
  manager_warning     | `A manager sees everyone's ratings, and can demote or disable any other manager, including you.`
  invite              | `Invite`
  invited             | `Invited`
  disabled            | `Disabled`
  clerk               | `Clerk`
  manager             | `Manager`
  change(email: Text) | `Change {email}`
  rename              | `Rename`
  new_name            | `The name that customers see`
  cancel              | `Cancel`
  save                | `Save`
  make_manager        | `Make manager`
  make_clerk          | `Make clerk`
  enable              | `Enable`
  disable             | `Disable`
  withdraw            | `Withdraw invitation`
  withdrawn           | `These invitations were withdrawn, since they may have come from someone who is no longer a manager. Invite again anyone who should still join.`
}

Say is translated
