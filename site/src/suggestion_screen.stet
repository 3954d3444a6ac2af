// The shares form, filled in from what the teams have booked.
import router
import ../../src/office
import ../../src/suggestions
import ../../src/usage { Period }
import ./layout { Shell }
import ./plan_form { PlanForm }

view SuggestionScreen(period: Period) at "/usage/suggestion/{period}" in Shell {
  live plans = await Server.suggestions.from_usage(period)
  live schedule = await Server.office.current_schedule()

  <title>"Suggested shares"</title>
  <main class="flow">
    <header>
      <hgroup>
        <h1>"Suggested shares"</h1>
        <p>
          if @plans.suggested == @plans.saved {
            "Going by {describe(period)}, there's no change to suggest."
          } else {
            "These follow {describe(period)}. Nothing changes until you save them."
          }
        </p>
      </hgroup>
      <button on.click={router.push("/usage?period={period.name}")}>"Leave without saving"</button>
    </header>
    <PlanForm
      saved={@plans.saved}
      open_days={@schedule.open_days}
      suggested={@plans.suggested}
      on.save={router.replace("/office")}
    />
  </main>
}

table describe(period: Period) -> Str {
  :two_weeks    => "the bookings of the last 2 weeks"
  :four_weeks   => "the bookings of the last 4 weeks"
  :twelve_weeks => "the bookings of the last 12 weeks"
  :days_ahead   => "what's booked ahead"
}
