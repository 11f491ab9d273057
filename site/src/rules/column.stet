// A reading lines an answer up with its melody, as a list of columns. This says what a column is,
// and what it costs.
import ./scale { Distance, Note, top_note }

must not panic

// The search recurses for each note, so it needs a limit to be sure of fitting on the stack. This
// is far more than any tune or answer has.
pub const most_notes = 100

// A slip outweighs all the off-pitch notes that a melody can have.
pub const slip_cost = 100

pub type Mark =
  | right    // It has the right pitch.
  | carried  // Its pitch is off, but only because an earlier one was. Its leap is right.
  | wrong    // Neither its pitch nor its leap is right.
  | dropped  // It was played and not written.
  | extra    // It was written and not played.
  | blank    // It was played, and she left a blank for it.
  | spare    // It's a blank that stands for no note.

// How many notes of the melody, or of the answer, come before some point.
pub type Position = Int where 0 <= it <= most_notes

// One of the melody's leaps, beside the leap that was written for it. Either may be 0.
pub data Hearing { played: Distance, written: Distance }

// A played note over a written one, or one of them alone.
pub data Column {
  // How many of the melody's notes come before this column.
  position: Position,
  played: Note?,
  written: Note?,
  mark: Mark,
  // This is none unless both ends of the leap into this note were written, with no blank between.
  leap: Hearing?,
  // Whether the melody's last note was dropped, with no blank for it.
  follows_gap: Bool,
}
  where (played is none) == (mark is :extra | :spare)
    and (written is none) == (mark is :dropped | :blank | :spare)
    and (leap is none or is_leap_into(played, mark, leap))

// A leap starts on the row, and if it's misheard, its note is either wrong or back on pitch.
fn is_leap_into(played: Note?, mark: Mark, hearing: Hearing?) -> Bool {
  (some(landing), some(leap)) = (played, hearing) else return false
  0 <= landing - leap.played <= top_note
    and mark is :right | :carried | :wrong
    and (mark == :right or (mark == :wrong) == (leap.written != leap.played))
}

pub fn Column.slips(self) -> Int {
  match @mark {
    :right | :carried | :blank => 0
    :wrong | :spare => 1
    // Notes that are dropped in a row are one slip, which is charged to the first of them.
    :dropped => if @follows_gap { 0 } else { 1 }
    // People seldom invent a note. If it were as cheap as mishearing one, a few wrong notes would
    // be explained by sliding the answer along until something happened to match.
    :extra => 2
  }
}

pub fn slips_in(columns: [Column]) -> Int { columns.sum(column => column.slips()) }

pub fn Column.has_blank(self) -> Bool { @mark is :blank | :spare }

pub fn Column.is_off_pitch(self) -> Bool { @mark is :carried | :wrong }

pub fn Column.cost(self) -> Int {
  slip_cost * @slips() + (if @is_off_pitch() { 1 } else { 0 })
}

// Whether the leap into this column, if it has one, has an extra note inside it.
pub fn follows_extra(columns: [Column], at: Int) -> Bool {
  require 0 <= at < columns.size

  at > 0 and columns[at - 1].mark == :extra
}
