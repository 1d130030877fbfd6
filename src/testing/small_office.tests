// Offices of a few whole millimeters, where files often just fit, and every arrangement can be
// tried.
import ./office_model { Files, NewShelf, Office, RunLine, whole_mm }

pub type Small = Int where 1 <= it <= 4
pub type Short = Int where 1 <= it <= 6
pub type Wide = Int where 3 <= it <= 12

pub table Growth | percent: Int {
  still          | 0
  slow           | 10
  fast           | 50
}

pub type Start = same_run | new_run(Growth) | new_department(Growth, Bool)
pub data SmallFiles { start: Start, length: Wide, step: Short? }
pub data SmallShelf { starts_cabinet: Bool, width: Wide }
pub type SomeFiles = List<SmallFiles> where it.size <= 8
pub type SomeShelves = List<SmallShelf> where 1 <= it.size <= 12
pub data SmallOffice { crate: Wide, is_mixed: Bool, shelves: SomeShelves, files: SomeFiles }

pub fn SmallOffice.office(self) -> Office {
  shelves = @shelves.map(shelf => {
    NewShelf { starts_cabinet: shelf.starts_cabinet, width: whole_mm(shelf.width) }
  })

  Office {
    crate: whole_mm(@crate),
    is_mixed: @is_mixed,
    shelves,
    files: @files.map(each => each.files()),
  }
}

fn SmallFiles.files(self) -> Files {
  Files {
    start: match @start {
      :same_run => :same_run
      :new_run(growth) => :new_run(growth.line())
      :new_department(growth, is_separate) => :new_department(growth.line(), is_separate)
    },
    measure: whole_mm(@length),
    breaks: if @step is some(step) { :step(whole_mm(step)) } else { :like_run },
  }
}

fn Growth.line(self) -> RunLine { RunLine { growth: @percent * 100, step: none } }
