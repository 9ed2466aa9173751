// The first screen.
import ./shell { Shell }

view CalendarScreen() at "/" in Shell {
  <title>"Stage calendar"</title>
  <h1>"Stage calendar"</h1>
}
