// Lets the view, which runs in a task of its own, save in the folder that main opened. What tasks
// share can't wait for the disk, so the folder is taken off a shelf for each use, and put back.
import ./folder { Folder }
import ./saved { Saved, Store }

pub data Shelf { folder: Folder? }

pub shared port Held = Shelf { take_down, put_back }

fn Shelf.take_down(edit self) -> Folder? { @folder.take() }

fn Shelf.put_back(edit self, take folder: Folder) { @folder = folder }

// Returns false if `work` fails.
fn with_folder<E>(work: fn(edit Folder) -> Bool fails E) -> Bool {
  var folder = Held.take_down() else panic("each use of the folder puts it back")
  answer = work(edit folder) catch _ { false }
  Held.put_back(folder)
  answer
}

// Stands for the folder that's on the shelf.
pub data HeldFolder {}

pub HeldFolder is Store {
  fn write(edit self, saved: Saved) -> Bool {
    with_folder((edit folder) => {
      folder.save(saved)
      true
    })
  }

  fn reclaim(edit self) -> Bool { with_folder((edit folder) => folder.reclaim() is not none) }
}
