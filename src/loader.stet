// Loads score sheets from files and folders.
import io
import unicode
import ./reader
import ./sheet { Sheet }

// Each problem is a line for the coach to read.
pub data Problems { lines: List<Text> }

// The sheets are in order of date. `passed_over` names, in order, the files and subfolders that
// were left unread.
pub data Loaded { sheets: List<Sheet>, passed_over: List<Text> = [] }

// `files` has the file that each sheet came from. `others` has what the folders hold besides
// sheets, and `named` the sources, which are read even if they're among those.
type Loader {
  sheets: List<Sheet> = [],
  files: List<Path> = [],
  others: List<(Text, Identity)> = [],
  named: Set<Identity> = Set(),
  problems: List<Text> = [],
  is_again: Bool,
}
  claim are_usable(@sheets)

// Tells when two paths lead to one thing. A link that leads out of its folder can't be looked up
// from there, so it's known by its path.
type Identity = file(device: Int, inode: Int) | spelling(Text)

fn identify(path: Path, stat: io.Stat?) -> Identity {
  if stat is some(found) { :file(found.device, found.inode) } else { spelling_of(path) }
}

fn spelling_of(path: Path) -> Identity {
  :spelling(path.display().replace("//", "/").trim_prefix("./").trim_suffix("/"))
}

// Fails if any sheet can't be used, since a season with a game missing or doubled would look right
// and be wrong.
pub fn load(sources: [Path], is_again: Bool = false) -> Loaded {
  claim if succeeds { are_usable(result.sheets) }

  var loader = Loader { is_again }
  for source in sources {
    loader.add_source(source) catch e { loader.problems.push(e.unquoted()) }
  }

  if not loader.problems.is_empty() { fail Problems { lines: loader.problems } }
  Loaded {
    sheets: loader.sheets.sorted_by(game => (game.date, game.number)),
    passed_over: loader.passed_over(),
  }
}

fn Loader.add_source(edit self, source: Path) {
  stat = io.stat(source)
  @named.extend([identify(source, stat), spelling_of(source)])
  if stat?.kind != :folder { return @add_file(source) }

  var has_sheet = false
  for name in io.list_names(source) {
    if name.starts_with(".") { continue }  // These are left by editors and by macOS.

    // What can't be looked up goes by its name alone. If that's a sheet's, reading it reports why.
    path: Path = "{source}/{name}"
    entry = io.stat(path) catch _ { none }
    if name.lower_ascii().ends_with(".txt") and entry?.kind != :folder {
      has_sheet = true
      @add_file(path) catch e { @problems.push(e.unquoted()) }
    } else {
      @others.push((name, identify(path, entry)))
    }
  }

  if not has_sheet {
    @problems.push("{source.display()}: there are no .txt sheets in this folder")
  }
}

fn Loader.passed_over(self) -> List<Text> {
  unread = @others.filter(((_, identity)) => not @named.has(identity))
  unread.map(((name, _)) => name).sorted_by(name => unicode.name_key(name))
}

fn Loader.add_file(edit self, path: Path) {
  file = path.display()

  // A pipe has been used up, and to wait for more from it would freeze the screen.
  if @is_again and io.stat(path)?.kind is some(:pipe | :char_device) {
    return @problems.push("{file}: a pipe or a device can't be read again")
  }

  text = io.read_text(path)
  game = reader.read(text) catch mistake {
    place = if mistake.line is some(line) { "{file}:{line}" } else { file }
    return @problems.push("{place}: {mistake.message}")
  }

  for at, earlier in @sheets {
    team = game.team_also_playing(earlier) else continue
    if io.is_same_file(@files[at], path) {
      return @problems.push("{file}: this sheet is named twice")
    }

    clash = "{team.name} already has a game on {game.date_text()}, in {@files[at].display()}"
    advice = "give one sheet another game number, as in \"game 2\" after the date"
    return @problems.push("{file}: {clash}. If that team really played twice, {advice}.")
  }

  @sheets.push(game)
  @files.push(path)
}

spec fn are_usable(sheets: [Sheet]) -> Bool {
  every at, game in sheets {
    game.is_well_formed()
      and every position, other in sheets { position == at or not double_books(game, other) }
  }
}

// Whether the two sheets put one team in two games at once.
spec fn double_books(game: Sheet, other: Sheet) -> Bool {
  game.date == other.date
    and game.number == other.number
    and (game.a.id == other.a.id
      or game.a.id == other.b.id
      or game.b.id == other.a.id
      or game.b.id == other.b.id)
}
