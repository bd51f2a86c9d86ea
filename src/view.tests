// A Session runs the view with no terminal.
import ./reader

test "the teams are listed, with the one that played most first" {
  var app = App.new([
    reader.read("date 2026-11-07\nteam A Tides\nteam B Suns"),
    reader.read("date 2026-11-14\nteam A Bakers\nteam B TIDES"),
  ])
  var session = ui.Session.new((80, 24))
  frame = session.render((edit provider) => with ui.View = edit provider { show(edit app) })
  rows = frame.text().lines().map(line => line.words().list().join(" "))
  expect rows[1..5] == ["Team Games", "Tides 2", "Bakers 1", "Suns 1"]
}
