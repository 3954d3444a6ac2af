// Inviting someone by email, straight into a team.
import widgets/dialog
import widgets/toasts
import ../../share/week_plan { WeekTeam }
import ../../src/people
import ./layout { Field }

pub view InviteDialog(teams: [WeekTeam], on.close) {
  <dialog.Dialog aria-label="Invitation" on.close={on.close()}>
    <form
      on.submit={
        await Server.people.invite(form)
        toasts.show("The invitation is on its way.", kind: :success)
        await on.close()
      }
    >
      <h2>"Invite someone"</h2>
      <Field label="Their name" name="name" required autocomplete="off"/>
      <Field label="Their email" name="email" type="email" required autocomplete="off"/>
      <label>
        "Their team"
        <select name="team_id">
          <option value="">"No team yet"</option>
          for team in teams { <option value={team.id}>{team.name}</option> }
        </select>
      </label>
      <label>
        "Their role"
        <select name="role">
          <option value="employee">"Employee"</option>
          <option value="manager">"Manager"</option>
        </select>
      </label>
      <p class="muted">"A manager can demote or disable any other manager, including you."</p>
      <footer>
        <button type="button" on.click={on.close()}>"Cancel"</button>
        <button class="primary">"Invite"</button>
      </footer>
    </form>
  </dialog.Dialog>
}
