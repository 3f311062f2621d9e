// The first screen.
import ../../src/team
import ./layout { Shell }

view HomeScreen() at "/" in Shell {
  live reports = await Server.team.list()

  <h1>"Your team"</h1>
  if @reports.is_empty() { <p class="empty">"You don't manage anyone yet."</p> }
  for report in @reports { <p>{report.name}</p> }
}
