// Loads score sheets from files and folders.
import io
import system
import unicode
import ./reader
import ./sheet { Sheet }

// Each problem is a line for the coach to read.
pub data Problems { lines: List<Text> }

// The sheets are in order of date. `passed_over` names, in order, the files and subfolders that
// were left unread.
pub data Loaded { sheets: List<Sheet>, passed_over: List<Text> }

// Why a file or a folder can't be used.
type Problem =
  | unreadable(io.Error)
  | no_sheets(folder: Path)
  | used_up(Path)
  | mistake(Path, reader.Mistake)
  | named_twice(Path)
  | clash(Path, team: Text, date: Text, earlier: Path)

// A path, and what it led to when it was looked up.
type File { path: Path, kind: system.FileKind?, identity: Identity }

// Tells when two paths lead to one thing. A link that leads out of its folder can't be looked up
// from there, so it's known by its path.
type Identity = inode(device: Int, number: Int) | spelling(Text)

type SheetFile { game: Sheet, file: File }

// `others` has what the folders hold besides sheets, and `named` the sources, which are read even
// if they're among those.
type Loader {
  accepted: List<SheetFile> = [],
  others: List<(Text, Identity)> = [],
  named: Set<Identity> = Set(),
}
  claim are_usable(@accepted.map(each => each.game))

// Fails if any sheet can't be used, since a season with a game missing or doubled would look right
// and be wrong.
pub fn load(sources: [Path], is_again: Bool = false) -> Loaded {
  claim if succeeds { are_usable(result.sheets) }

  var loader = Loader {}, problems = List<Problem>()
  for source in sources {
    files = loader.files_in(source) catch problem {
      problems.push(problem)
      continue
    }

    for file in files {
      loader.accept(read_sheet(file, is_again)) catch problem { problems.push(problem) }
    }
  }

  if not problems.is_empty() { fail Problems { lines: problems.map(describe) } }
  var sheets = loader.accepted.map(each => each.game)
  sheets.sort_by(game => (game.date, game.number))
  Loaded { sheets, passed_over: loader.passed_over() }
}

// Returns the files to read for one source, and notes what else it holds if it's a folder.
fn Loader.files_in(edit self, source: Path) -> List<File> {
  stat = io.stat(source) catch e { fail Problem.unreadable(e) }
  given = File.new(source, stat)
  @named.extend([given.identity, spelling_of(source)])
  if given.kind != :folder { return [given] }

  names = io.list_names(source) catch e { fail Problem.unreadable(e) }
  var files = List<File>()
  for name in names {
    if name.starts_with(".") { continue }  // These are left by editors and by macOS.

    // What can't be looked up goes by its name alone. If that's a sheet's, reading it reports why.
    path: Path = "{source}/{name}"
    file = File.new(path, io.stat(path) catch _ { none })
    if name.lower_ascii().ends_with(".txt") and file.kind != :folder {
      files.push(file)
    } else {
      @others.push((name, file.identity))
    }
  }

  if files.is_empty() { fail Problem.no_sheets(source) }
  files
}

fn File.new(path: Path, stat: io.Stat?) -> File {
  found = stat else return File { path, kind: none, identity: spelling_of(path) }
  File { path, kind: found.kind, identity: :inode(found.device, found.inode) }
}

fn spelling_of(path: Path) -> Identity {
  :spelling(path.display().replace("//", "/").trim_prefix("./").trim_suffix("/"))
}

fn read_sheet(file: File, is_again: Bool) -> SheetFile {
  // A pipe has been used up, and to wait for more from it would freeze the screen.
  if is_again and file.kind is some(:pipe | :char_device) { fail Problem.used_up(file.path) }

  text = io.read_text(file.path) catch e { fail Problem.unreadable(e) }
  game = reader.read(text) catch mistake { fail Problem.mistake(file.path, mistake) }
  SheetFile { game, file }
}

// Takes in a sheet, unless one of its teams already has a game with its date and number.
fn Loader.accept(edit self, take next: SheetFile) {
  proved require next.game.is_well_formed()

  for earlier in @accepted {
    team = next.game.team_also_playing(earlier.game) else continue
    if next.file.identity == earlier.file.identity { fail Problem.named_twice(next.file.path) }
    fail Problem.clash(next.file.path, team.name, next.game.date_text(), earlier.file.path)
  }

  @accepted.push(next)
}

fn Loader.passed_over(self) -> List<Text> {
  unread = @others.filter(((_, identity)) => not @named.has(identity))
  unread.map(((name, _)) => name).sorted_by(name => unicode.name_key(name))
}

fn describe(problem: Problem) -> Text {
  match problem {
    :unreadable(error) => error.unquoted()
    :no_sheets(folder) => "{folder.display()}: there are no .txt sheets in this folder"
    :used_up(path) => "{path.display()}: a pipe or a device can't be read again"
    :mistake(path, mistake) => {
      line = mistake.line.map(number => ":{number}") else ""
      "{path.display()}{line}: {mistake.message}"
    }
    :named_twice(path) => "{path.display()}: this sheet is named twice"
    :clash(path, team, date, earlier) => {
      clash = "{team} already has a game on {date}, in {earlier.display()}"
      advice = "give one sheet another game number, as in \"game 2\" after the date"
      "{path.display()}: {clash}. If that team really played twice, {advice}."
    }
  }
}

spec fn are_usable(sheets: [Sheet]) -> Bool {
  every at, game in sheets {
    game.is_well_formed()
      and every other_at, other in sheets { other_at == at or not double_books(game, other) }
  }
}

// Whether the two sheets put one team in two games at once.
spec fn double_books(game: Sheet, other: Sheet) -> Bool {
  game.date == other.date
    and game.number == other.number
    and (game.a.id == other.a.id
      or game.a.id == other.b.id
      or game.b.id == other.a.id
      or game.b.id == other.b.id)
}
