// One run of the program: a game, and the file that it's kept in, if there is one.
import io
import ./command { Action }
import ./game { Game }
import ./page { Page }
import ./save_file { Lost, SaveFile }
import ./snapshot

pub type Sitting {
  pub readonly game: Game,
  file: SaveFile? = none,
  has_just_warned: Bool = false,            // The last reply said that the game is no longer kept.
  pub readonly is_abandoned: Bool = false,  // The player has left it like that.
}

// Why a game can't be opened, or can't go on.
pub data Trouble { name: Text, reason: Text }

pub fn Sitting.unkept(take game: Game) -> Sitting { Sitting { game } }

// Returns the sitting and the lines that it opens with. If `name` is given, the game is kept there.
pub fn Sitting.begin(name: Str?, seed: u64?, has_swatches: Bool) -> (Sitting, List<Text>) {
  claim if succeeds { (result.0.file is none) == (name is none) }
  claim before kept(told) { SaveFile.create(told) returned _ }

  if name is some(given) {
    return begin_kept(given, seed, has_swatches) catch io.Error(failure) {
      fail Trouble { name: given, reason: explain(failure) }
    }
  }

  game = new_game(seed, has_swatches)
  opening = game.opening()
  (Sitting.unkept(game), opening)
}

fn begin_kept(name: Str, seed: u64?, has_swatches: Bool) -> (Sitting, List<Text>) {
  game = new_game(seed, has_swatches)
  contents = snapshot.encode(game.snapshot())
  file = SaveFile.create(name, contents) catch io.Error { reason: :exists, .. } {
    return come_back(name, seed, has_swatches)
  }

  opening = game.opening() + [""] + kept(name)
  (Sitting { game, file }, opening)
}

fn come_back(name: Str, seed: u64?, has_swatches: Bool) -> (Sitting, List<Text>) {
  file = SaveFile.open(name)
  saved = snapshot.decode(file.contents)
    else fail Trouble { name, reason: "it isn't a whole saved game" }
  if seed is some(given) and given != saved.seed {
    fail Trouble { name, reason: "that game's seed is {saved.seed}, not {given}" }
  }

  file.rehearse()
  game = Game.resume(saved, has_swatches)
  opening = game.reopening()
  (Sitting { game, file }, opening)
}

fn new_game(seed: u64?, has_swatches: Bool) -> Game {
  Game(seed else u64(Random.below(1_000_000)), has_swatches)
}

// A move's reply is only given once the move is in the file.
pub fn Sitting.reply(edit self, line: [u8]) -> List<Text> {
  proved require not @game.is_over
  claim if succeeds {
    @is_up_to_date()
      or (identical(@game.snapshot(), (old @game).snapshot())
        and @file?.contents == old @file?.contents)
  }

  claim if old @file is not none { @file is not none }

  // The player is told that a game is kept only on the evidence of the disk.
  claim before kept(told) {
    has_created(told, old @game)
      or (old @file is some(file) and file.name == told and has_found(file))
  }

  // No line gives a file a name with a control character. Only `--save` can have done that.
  claim before SaveFile.create(name, _) { not name.has_controls() or old @file?.name == name }

  // A line that gets the warning changes nothing, and doesn't end the game.
  claim if warning called { succeeds and identical(@game, old @game) }

  // Nobody leaves a lost game unless the last reply was the warning.
  claim if succeeds and @game.is_over and old @file is some(file) {
    has_found(file) or (old @has_just_warned and @is_abandoned)
  }

  claim if succeeds and @has_just_warned {
    warning called or (old @has_just_warned and result.is_empty())
  }

  parsed = command.parse(line) catch mistake {
    @has_just_warned = false
    return prose(mistake.message)
  }

  order = parsed else return []  // A blank line has no reply, so a warning stays the last.
  was_warned = replace(edit @has_just_warned, false)
  match order {
    :play(action) => @play(action)
    :save(name) => @save(name)
    :quit => @quit(was_warned)
  }
}

fn Sitting.play(edit self, action: Action) -> List<Text> {
  proved require if action is :bump(a, b) { a != b }

  edit file = @file else return @game.play(action)

  // It's tried on a copy, so that a move that's refused leaves no trace.
  var next = copy @game
  reply = next.play(action)
  file.write(snapshot.encode(next.snapshot())) catch e {
    match e {
      Lost(_) => return @warn(file.name)
      io.Error(failure) => fail Trouble {
        name: file.name,
        reason: "the move can't be written: {explain(failure)}",
      }
    }
  }

  @game = next
  reply
}

fn Sitting.save(edit self, given: Text?) -> List<Text> {
  name = given else @file?.name else return prose(command.unnamed_save().message)
  if @file is some(file) and file.name == name {
    file.confirm() catch Lost(_) { return @save_as(name) }
    return kept(name)
  }

  @save_as(name)
}

fn Sitting.save_as(edit self, name: Str) -> List<Text> {
  @file = SaveFile.create(name, snapshot.encode(@game.snapshot())) catch e {
    if e.reason == :exists {
      return prose("{name} is already there. Choose another name.")
    }

    return prose("{name} can't be written.")
  }

  kept(name)
}

fn Sitting.quit(edit self, was_warned: Bool) -> List<Text> {
  if @file is some(file) {
    file.confirm() catch Lost(_) {
      if not was_warned { return @warn(file.name) }
      @is_abandoned = true
    }
  }

  @game.quit()
}

fn Sitting.warn(edit self, name: Str) -> List<Text> {
  @has_just_warned = true
  warning(name)
}

spec fn Sitting.is_up_to_date(self) -> Bool {
  file = @file else return true
  snapshot.is_file_of(file.contents, @game.snapshot())
}

spec fn has_created(name: Str, game: Game) -> Bool {
  any SaveFile.create(given, _) returned file {
    given == name and snapshot.is_file_of(file.contents, game.snapshot())
  }
}

// The name was seen to lead to the game's file, and that to hold what the game left there.
spec fn has_found(file: SaveFile) -> Bool {
  last save_file.is_at returned true
    and any io.File.read_all(_, _) returned found { found == file.contents }
}

fn explain(failure: io.Error) -> Text {
  match failure.reason {
    :busy => "that game is open in another running copy"
    // A start gets this if something keeps rewriting the file while it's being read.
    :changed => "something else has changed the file"
    else => "{failure.reason}"
  }
}

fn kept(name: Str) -> List<Text> {
  prose("This game is kept in {name}. Come back to it with --save.")
}

fn warning(name: Str) -> List<Text> {
  prose("This game is no longer kept in {name}. Use save FILE to keep it.")
}

fn prose(text: Str) -> List<Text> {
  var page = Page(has_swatches: false)
  page.say(text)
  page.lines
}
