// Loads score sheets from files and folders.
import io
import ./reader
import ./sheet { Sheet }

// Each problem is a line for the coach to read.
pub data Problems { lines: List<Text> }

// `files` has the file that each sheet came from.
type Loader {
  sheets: List<Sheet> = [],
  files: List<Path> = [],
  problems: List<Text> = [],
  is_again: Bool,
}
  claim are_usable(@sheets)

// Returns the sheets in order of date. It fails if any can't be used, since a season with a game
// missing or doubled would look right and be wrong.
pub fn load(sources: [Path], is_again: Bool = false) -> List<Sheet> {
  claim if succeeds { are_usable(result) }

  var loader = Loader { is_again }
  for source in sources {
    loader.add_source(source) catch e { loader.problems.push(e.unquoted()) }
  }

  if not loader.problems.is_empty() { fail Problems { lines: loader.problems } }
  loader.sheets.sorted_by(game => (game.date, game.number))
}

fn Loader.add_source(edit self, source: Path) {
  if io.stat(source)?.kind != :folder { return @add_file(source) }
  names =
    io.list_names(source).filter(name => is_sheet_name(name) and not is_folder("{source}/{name}"))
  if names.is_empty() {
    @problems.push("{source.display()}: there are no .txt sheets in this folder")
  }

  for name in names {
    @add_file("{source}/{name}") catch e { @problems.push(e.unquoted()) }
  }
}

// Names that begin with a dot are left by editors and by macOS.
fn is_sheet_name(name: Str) -> Bool {
  name.lower_ascii().ends_with(".txt") and not name.starts_with(".")
}

// What can't be looked up is treated as a sheet, so that reading it reports why.
fn is_folder(path: Path) -> Bool {
  (io.stat(path)?.kind == :folder) catch _ { false }
}

fn Loader.add_file(edit self, path: Path) {
  file = path.display()

  // A pipe has been used up, and to wait for more from it would freeze the screen.
  if @is_again and io.stat(path)?.kind is some(:pipe | :char_device) {
    return @problems.push("{file}: a pipe or a device can't be read again")
  }

  text = io.read_text(path)
  game = reader.read(text) catch mistake {
    place = if mistake.line is some(line) { "{file}:{line}" } else { file }
    return @problems.push("{place}: {mistake.message}")
  }

  for at, earlier in @sheets {
    invariant every before in @sheets[..at] { not double_books(before, game) }

    team = game.team_also_playing(earlier) else continue
    if io.is_same_file(@files[at], path) {
      return @problems.push("{file}: this sheet is named twice")
    }

    clash = "{team.name} already has a game on {game.date_text()}, in {@files[at].display()}"
    advice = "give one sheet another game number, as in \"game 2\" after the date"
    return @problems.push("{file}: {clash}. If that team really played twice, {advice}.")
  }

  @sheets.push(game)
  @files.push(path)
}

spec fn are_usable(sheets: [Sheet]) -> Bool {
  every at, game in sheets {
    game.is_well_formed()
      and every position, other in sheets { position == at or not double_books(game, other) }
  }
}

// Whether the two sheets put one team in two games at once.
spec fn double_books(game: Sheet, other: Sheet) -> Bool {
  game.date == other.date
    and game.number == other.number
    and (game.a.id == other.a.id
      or game.a.id == other.b.id
      or game.b.id == other.a.id
      or game.b.id == other.b.id)
}
