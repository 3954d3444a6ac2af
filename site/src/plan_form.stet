// The form that divides the desks among the teams.
import editing { Draft }
import icons { Icon }
import widgets/toasts
import ../../share/plan { Plan, Team }
import ../../src/office
import ./layout { Field }

pub view PlanForm(saved: Plan) {
  var draft = Draft.of(saved)
  live desks = @draft.desks.value() else 0
  live spare = @desks - @draft.teams.sum(team => team.share.value() else 0)
  live desks_lost = Server.office.desks_lost_under(@draft.value() else saved)

  <form
    class="card"
    edits={edit @draft}
    key={1}
    on.submit={
      await Server.office.set_plan(form)
      toasts.show("The shares are saved.", kind: :success)
    }
  >
    <hgroup>
      <h2>"Desks and shares"</h2>
      <p>"Each team is guaranteed its share every day. Others may borrow what it doesn't use."</p>
    </hgroup>
    <Field label="Desks in the office" type="number" min="0" value={edit @draft.desks} required/>
    if not @draft.teams.is_empty() {
      <div class="team-fields headings" aria-hidden="true">
        <span>"Team"</span>
        <span>"Daily share"</span>
      </div>
    }
    for i, team in @draft.teams {
      <TeamFields team={edit @draft.teams[i]} position={i} on.remove={_ = @draft.teams.remove(i)}/>
    }
    <output class={if @spare < 0 { "danger" } else { "muted" }}>
      {describe_spare(@spare)}
    </output>
    if @desks_lost is some(count) and count > 0 {
      <p class="alert warning" role="status">
        "Saving this moves {count.with_noun("booking", "bookings")} to the waiting list."
      </p>
    }
    <footer>
      <button type="button" on.click={@draft.teams.add().id.set(Random.below(1 << 50))}>
        <Icon name={icons.plus}/>"Add a team"
      </button>
      <button class="primary">"Save shares"</button>
    </footer>
  </form>
}

view TeamFields(edit team: Draft<Team>, position: Int, on.remove) {
  live number = position + 1

  <div class="team-fields">
    <div><input aria-label="Name of team {@number}" value={edit @team.name} required/></div>
    <div>
      <input
        aria-label="Share of team {@number}"
        type="number"
        min="0"
        value={edit @team.share}
        required
      />
    </div>
    <button
      type="button"
      class="ghost icon"
      aria-label="Remove team {@number}"
      on.click={on.remove()}
    >
      <Icon name={icons.x}/>
    </button>
  </div>
}

fn describe_spare(spare: Int) -> Text {
  if spare < 0 {
    return "That's {(-spare).with_noun("desk", "desks")} more than the office has."
  }

  if spare == 0 { return "Every desk is in a team's share." }
  "{spare.with_noun("desk is", "desks are")} in no team's share, for anyone to borrow."
}
