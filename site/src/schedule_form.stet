// The form that sets the cutoff, the office's time zone and the days that it's open.
import calls { Edit }
import editing { Draft }
import icons { Icon }
import locale
import text_search
import time { Date }
import widgets/combobox
import widgets/dialog
import widgets/toasts
import ../../share/schedule { Holiday, Schedule, unconfirmed, weekdays }
import ../../src/office
import ./layout { Field }
import ./wording

const zones_offered = 8

pub view ScheduleForm(saved: Schedule) {
  var draft = Draft.of(saved)

  <form class="card" edits={edit @draft} key={1} on.submit={await save(form)}>
    <hgroup>
      <h2>"Schedule"</h2>
      <p>"After a day's cutoff, nobody can be displaced, and its shares no longer change."</p>
    </hgroup>
    <Field label="Cutoff on the day before" type="time" value={edit @draft.cutoff} required/>
    <ZoneField zone={edit @draft.zone}/>
    <fieldset>
      <legend>"Open on"</legend>
      <div class="row" style.column-gap="1.25rem">
        for weekday in weekdays {
          <label>
            <input type="checkbox" value={weekday} checked={edit @draft.open_days}/>
            {locale.weekday_name(weekday, short: true)}
          </label>
        }
      </div>
    </fieldset>
    <HolidayFields holidays={edit @draft.holidays}/>
    <footer><button>"Save schedule"</button></footer>
  </form>
}

// The server goes by the moment of each try, so a question that was left open can lead to another.
fn save(change: Edit<Schedule>) {
  var confirmed = List<Date>()
  loop {
    _ = await Server.office.set_schedule(change, confirmed) catch e {
      if e.code != unconfirmed { fail e }
      dates = await Server.office.days_made_final(change)
      if not dates.is_empty() and not await confirm_final(dates) { return }
      confirmed = dates
      continue
    }

    toasts.show("The schedule is saved.", kind: :success)
    return
  }
}

fn confirm_final(dates: [Date]) -> Bool {
  (them, the_day) = if dates.size == 1 { ("it", "the day") } else { ("them", "a day") }
  await dialog.confirm(
    "Make {dates.map(wording.long_day).join(" and ")} final now?",
    detail: "This schedule would put {them} past the cutoff. Teams could no longer reclaim their shares on {them}. This can't be undone once {the_day} has been booked.",
    accept: "Save and make final",
    decline: "Don't save",
    is_destructive: true,
  )
}

view HolidayFields(edit holidays: Draft<List<Holiday>>) {
  <fieldset>
    <legend>"Holidays"</legend>
    <p class="muted">
      "A closed day takes no new bookings, but keeps those already made. Everyone who has booked it is told."
    </p>
    for i, holiday in @holidays {
      <div class="row">
        <div>
          <input aria-label="Holiday {i + 1}" type="date" value={edit @holidays[i].date} required/>
        </div>
        <button
          type="button"
          class="ghost icon"
          aria-label="Remove holiday {i + 1}"
          on.click={_ = @holidays.remove(i)}
        >
          <Icon name={icons.x}/>
        </button>
      </div>
    }
    <div>
      <button type="button" class="small" on.click={@holidays.add().id.set(Random.below(1 << 50))}>
        <Icon name={icons.plus}/>"Add a holiday"
      </button>
    </div>
  </fieldset>
}

view ZoneField(edit zone: Draft<Text>) {
  live names = Server.office.zone_names()
  live typed = @zone.text().replace(" ", "_")
  live matches = (@names else []).filter(name => text_search.contains(name, @typed))

  <label>
    "Time zone"
    <combobox.Combobox
      aria-label="Time zone"
      text={@zone.text()}
      options={@matches[..min(@matches.size, zones_offered)]}
      mode={:auto_highlight}
      on.input={@zone.set(value)}
      on.pick={@zone.set(value)}
    >
      view row(name) { {name} }
    </combobox.Combobox>
  </label>
}
