// The first screen.
import ./layout { Shell }

view CalendarScreen() at "/" in Shell {
  <main class="flow"><h1>"Book a desk"</h1></main>
}
