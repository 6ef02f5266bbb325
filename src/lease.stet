// The lock that keeps other totes out of the folder. Anyone can delete its file, so it's renewed
// before each launch and each save.
import exec { Exec }
import io
import net
import system { Disk, FsError }
import unix { FileControl }
import ./log

// This gives the attempt of a tote that has just been killed time to go.
const lock_wait = 2s

// - `unavailable`: the folder can't be made or locked for now.
// - `lost`: another tote has been found there.
pub type Standing = held | unavailable(io.Error) | lost

// Returns false if another tote has the folder, and fails if it can't be locked for now.
pub fn Standing.allows_writing(self) -> Bool {
  match self {
    :held => true
    :unavailable(cause) => fail cause
    :lost => false
  }
}

// A method can't wait, so two tasks never both lock the folder and take each other for a rival.
pub shared port Lease = FolderLock { check, share, is_lost, path }

pub type FolderLock { folder: Path, file: io.File, has_rival: Bool = false }
  // A tote that has found another in its folder never gets it back.
  claim every method { @has_rival or not old @has_rival }

// Fails with :busy if another tote has the folder. The system releases the lock however this
// process ends, so it's never left stale.
pub fn FolderLock.acquire(take folder: Path) -> FolderLock {
  claim if succeeds { io.File.lock returned _ and not result.is_lost() }

  io.make_folders(folder)
  file = open_lock_file(folder)
  file.lock(lock_wait)
  FolderLock { folder, file }
}

// Makes and locks the folder again, if the lock has been deleted or replaced.
pub fn renew() -> Standing {
  claim last Lease.check returned found
    and (result is :held) == (found is :held)
    and (result is :lost) == (found is :lost)

  standing = Lease.check()
  if standing is not :unavailable(io.Error { reason: :missing, .. }) { return standing }

  // This isn't synced, since a slow disk would then delay a beat.
  io.make_folders(Lease.path(), durable: false) catch e {
    // Another task may have locked the folder meanwhile, or found a rival.
    latest = Lease.check()
    return if latest is :unavailable(_) { :unavailable(e) } else { latest }
  }

  Lease.check()
}

// Locks whichever file is now board.lock, unless that's the one that it has.
fn FolderLock.check(edit self) -> Standing {
  claim (result is :lost) == @has_rival
  claim if old @has_rival { open_lock_file never called }

  // Only a lock that someone else holds is taken for a rival.
  claim @has_rival == (old @has_rival or try_lock returned some(:busy))
  claim (result is :held) == (FolderLock.is_in_place returned true or try_lock returned none)

  if @has_rival { return :lost }
  is_in_place = @is_in_place() catch e { return :unavailable(e) }
  if is_in_place { return :held }

  file = open_lock_file(@folder) catch e { return :unavailable(e) }
  match try_lock(file) {
    none => {
      // The attempt has a copy of the old lock, which would pass for a rival's if it were put back.
      _ = FileControl.flock(@file.handle, :unlock)
      @file = file
      log.line("board.lock was deleted or replaced, so {@folder.display()} has been locked again")
      :held
    }
    some(:busy) => {
      @has_rival = true
      log.line("another tote has taken over {@folder.display()}, so this one is stopping")
      :lost
    }
    some(reason) => :unavailable(file.error(reason))
  }
}

fn FolderLock.is_in_place(self) -> Bool {
  io.stat(lock_path(@folder)) is some(named) and named.is_same_file(@file.stat())
}

// Returns a copy of the lock, for a child to inherit.
fn FolderLock.share(self) -> net.Conn fails FsError {
  match Exec.from_file(@file.handle, 0) {
    :ok(shared_lock) => shared_lock
    :failed(cause) => fail cause
  }
}

pub fn FolderLock.is_lost(self) -> Bool { @has_rival }

fn FolderLock.path(self) -> Path { @folder }

fn lock_path(folder: Path) -> Path { "{folder}/board.lock" }

// `io.lock` can wait, so a method can't call it. This and `try_lock` do the same at once.
fn open_lock_file(folder: Path) -> io.File {
  path = lock_path(folder)
  match Disk.open(:path(path), :open_or_create, :private) {
    :ok(handle) => io.File.of(handle, "{path.display()}")
    :failed(reason) => fail io.error(path, reason)
  }
}

// Returns the error, if there was one.
fn try_lock(file: io.File) -> FsError? {
  claim (result is none) == (FileControl.flock(_, :exclusive) returned :done)

  if FileControl.flock(file.handle, :exclusive) is :failed(reason) { reason } else { none }
}
