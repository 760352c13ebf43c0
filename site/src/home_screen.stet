// A person's own page.
import ../../share/winters { winter_name }
import ../../src/seasons
import ./layout { Shell }

view HomeScreen() at "/" in Shell {
  live calendar = await Server.seasons.current()

  if @calendar.season is some(season) {
    <h1>"Winter {winter_name(season.year)}"</h1>
  } else {
    <h1>"The book hasn't been started yet"</h1>
  }
}
