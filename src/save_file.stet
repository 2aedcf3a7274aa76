// The file that a game is kept in. Each version of it is written beside the last and renamed over
// it, so it's always whole. Each is locked before it gets the name, so no other copy can slip in.
import file_details
import io
import system
import tasks
import ./snapshot

pub type SaveFile {
  pub readonly name: Text,          // As the player gave it.
  pub readonly contents: List<u8>,  // What this game last read or wrote.
  file: io.File,                    // It holds the lock, which ends with the process.
}

// The name no longer leads to what this game left there.
pub data Lost {}

// Fails with `exists` if anything has the name.
pub fn SaveFile.create(name: Str, take contents: List<u8>) -> SaveFile {
  claim if succeeds { result.contents == contents }
  claim before new_draft(_, _, overwrite) { overwrite == :nothing }

  path = path_of(name)
  if io.exists(path) { fail io.error(path, :exists) }
  file = with_draft(path, :nothing, contents, draft => publish(draft))
  io.sync_parent(path) catch e {
    // The game isn't kept after all, so the name is left free.
    if is_at(file, path) { io.remove(path, durable: false) }
    fail e
  }

  SaveFile { name, contents, file }
}

// Fails with `busy` if another copy has the file open.
pub fn SaveFile.open(name: Str) -> SaveFile {
  path = path_of(name)
  file = io.open_to_write(path, create: false)
  if file.stat().kind != :file { fail file.error(:not_file) }  // A pipe's read might never end.
  file.lock(wait: 150ms)  // A copy that has just been killed takes a moment to let go.

  // The lock is also free if another copy has just moved on to its next version.
  if not is_at(file, path) { fail file.error(:busy) }

  // A foreign file may be huge, and its beginning is enough to refuse it.
  start = file.read_exact(0, snapshot.heading.size) else []
  contents = if start == snapshot.heading.bytes { file.read_all() } else { start }
  SaveFile { name, contents, file }
}

// Takes the steps of a `write` short of the last, so it fails if that would, and changes nothing.
pub fn SaveFile.rehearse(self) {
  claim Disk.publish never called

  path = file_details.resolve_link(path_of(@name))
  _ = with_draft(path, :writable, @contents, draft => discard(draft))
}

// The contents are on the disk when this returns. Fails with `Lost`, or with the disk's own error.
pub fn SaveFile.write(edit self, take contents: List<u8>) {
  claim if succeeds { @contents == contents }
  claim if succeeds and contents != old @contents {
    Disk.publish returned :done and io.sync_parent returned _
  }

  claim before Disk.publish(_, _, _) { io.File.lock returned _ and io.File.sync returned _ }
  claim before Disk.publish(_, _, _) {
    after io.File.sync returned _ {
      is_at returned true and any io.File.read_all(_, _) returned found { found == old @contents }
    }
  }

  if contents == @contents { return }
  @file = @write_next(contents) catch io.Error { reason: :changed | :missing, .. } {
    fail Lost {}  // It was changed or taken away in the middle of a step.
  }

  @contents = contents
}

// Returns the file that has taken this one's place.
fn SaveFile.write_next(self, contents: [u8]) -> io.File {
  @check(path_of(@name))  // No draft is made for a file that isn't the game's own.
  path = file_details.resolve_link(path_of(@name))
  file = with_draft(path, :writable, contents, draft => {
    @check(path)
    publish(draft)
  }) catch e {
    @check(path)  // The failure may come from whatever has just taken the name.
    fail e
  }

  io.sync_parent(path)
  file
}

// Fails with `Lost` unless the file is seen to be the game's own, so also if the disk won't say.
pub fn SaveFile.confirm(self) {
  @check(path_of(@name)) catch _ { fail Lost {} }
}

// Fails with `Lost` unless the path leads to what this game left there.
fn SaveFile.check(self, path: Path) {
  is_there = is_at(@file, path) catch io.Error { reason: :missing | :invalid | :denied, .. } {
    false
  }

  // The size comes first, since the file may have been made too large to read.
  if not (is_there and @file.size() == @contents.size and @file.read_all() == @contents) {
    fail Lost {}
  }
}

// The player may keep a game anywhere that they can write.
fn path_of(name: Str) -> Path { system.any_path(name) }

fn is_at(file: io.File, path: Path) -> Bool {
  found = io.stat(path) else fail io.error(path, :missing)
  found.is_same_file(file.stat())
}

// Passes `finish` a hidden file beside `path`, which is locked and has the contents on the disk.
// `io.save` won't do for this, since it can't hand back the file with a lock on it.
fn with_draft<E>(
  path: Path,
  overwrite: system.Overwrite,
  contents: [u8],
  finish: fn(io.File) fails E | io.Error,
) -> io.File {
  file_details.with_parent(path, (folder, name) => {
    draft = io.File.of(new_draft(folder, name, overwrite), path.display())
    {
      draft.lock(wait: 0s)
      draft.write_at(0, contents)
      draft.sync()
      finish(draft)
    } catch e {
      discard(draft)
      fail e
    }

    draft
  })
}

// It waits out any other copy that's trying to create a file of this name.
fn new_draft(folder: io.Folder, name: Str, overwrite: system.Overwrite) -> system.OpenFile {
  claim before Disk.draft(_, _, asked, _) { asked == overwrite }

  deadline = Clock.monotonic() + patience
  loop {
    match Disk.draft(folder.handle, system.raw_name_bytes(name), overwrite, none) {
      :ok(handle) => return handle
      :failed(reason) => {
        can_wait = reason == :busy and Clock.monotonic() < deadline
        if not can_wait or tasks.sleep(10ms) is not :woke { fail folder.error(name, reason) }
      }
    }
  }
}

const patience = 30s

// Gives a draft its name, in one step.
fn publish(draft: io.File) {
  match Disk.publish(draft.handle, even_if_canceled: true, stays_open: true) {
    :done => {}
    :failed(reason) => fail draft.error(reason)
    else => fail draft.error(:other)
  }
}

// A draft that can't be removed, or that a crash leaves, goes when the next one is made.
fn discard(draft: io.File) { _ = Disk.unlink(draft.handle) }
