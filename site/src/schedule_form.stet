// The form that sets the cutoff, the office's time zone and the days that it's open.
import editing { Draft }
import locale
import text_search
import widgets/combobox
import widgets/toasts
import ../../share/schedule { Schedule }
import ../../src/office
import ./layout { Field }

const zones_offered = 8

pub view ScheduleForm(saved: Schedule) {
  var draft = Draft.of(saved)

  <form
    class="card"
    edits={edit @draft}
    key={1}
    on.submit={
      await Server.office.set_schedule(form)
      toasts.show("The schedule is saved.", kind: :success)
    }
  >
    <hgroup>
      <h2>"Schedule"</h2>
      <p>"After a day's cutoff, nobody can be displaced, and its shares no longer change."</p>
    </hgroup>
    <Field label="Cutoff on the day before" type="time" value={edit @draft.cutoff} required/>
    <ZoneField zone={edit @draft.zone}/>
    <fieldset>
      <legend>"Open on"</legend>
      <div class="row">
        for weekday in 1..=7 {
          <label>
            <input type="checkbox" value={weekday} checked={edit @draft.open_days}/>
            {locale.weekday_name(weekday, short: true)}
          </label>
        }
      </div>
    </fieldset>
    <footer><button>"Save schedule"</button></footer>
  </form>
}

view ZoneField(edit zone: Draft<Text>) {
  live names = Server.office.zone_names()
  live typed = @zone.text().replace(" ", "_")
  live matches = (@names else []).filter(name => text_search.contains(name, @typed))

  <label>
    "Time zone"
    <combobox.Combobox
      aria-label="Time zone"
      text={@zone.text()}
      options={@matches[..min(@matches.size, zones_offered)]}
      mode={:auto_highlight}
      on.input={@zone.set(value)}
      on.pick={@zone.set(value)}
    >
      view row(name) { {name} }
    </combobox.Combobox>
  </label>
}
