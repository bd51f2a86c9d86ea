import system { FakeDisk }
import unix { FileInfo }
import ./desk { start, write_sheets }
import ./fixtures { two_games }

with Fs, Disk, FileInfo = FakeDisk.new()

test "no keys can break the screen, whatever its size" (choices: List<u8>, columns: u8, rows: u8) {
  write_sheets(two_games)
  var coach = start("", columns % 120, rows % 40)
  for choice in choices.first_items(60) {
    events = coach.session.active_events()
    coach.session.send_event(events[choice % events.size])
    _ = coach.press("")
    expect coach.app.can_go_back() == (coach.app.screen.page is not :teams)
  }
}
