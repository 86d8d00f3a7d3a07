// The state of the interface, and what the keeper can do to it. There are no ports here, so the
// caller says what day it is.
import time { Date, Year, YearMonth }
import extra/tui { Editor }
import ./calendar
import ./diary { Diary }
import ./diary_file { Change, Saved }
import ./record
import ./tally { Source }

pub type Screen = page | tallies | record
pub type Dialog = help | go_to

// Where the keeper is in the tallies: a month, one of its lines, and a sentence behind that.
pub data TallyPlace { month: YearMonth, line: Size = 0, source: Size = 0 }

// Where the keeper is in the laying record: a year, one of its lines, and a sentence behind that.
pub data RecordPlace { year: Year, line: Size = 0, source: Size = 0 }

pub data App {
  diary: Diary,
  today: Date,
  // The day whose entry is in the editor.
  page: Date,
  editor: Editor,
  screen: Screen = :page,
  tallies: TallyPlace,
  record: RecordPlace,
  // The screen that the record was opened from.
  before_record: Screen = :page,
  dialog: Dialog? = none,
  typed_date: Text = "",
  date_problem: Text = "",
  // For each day that has changed since the last save, what the file had.
  unsaved: Map<Date, Text> = Map(),
  // Why the last save failed, or what the keeper should know about it.
  warning: Text = "",
}

pub fn App.new(take diary: Diary, today: Date) -> App {
  editor = Editor.with_text(diary.text_on(today), [])
  App {
    diary,
    today,
    page: today,
    editor,
    tallies: TallyPlace { month: today.year_month() },
    record: RecordPlace { year: today.year },
  }
}

// Pages end at today, unless the diary already has a later entry, as after the clock is set back.
pub fn App.last_page(self) -> Date {
  if @diary.days.last()?.entry is some(last) and last.date.is_after(@today) {
    last.date
  } else {
    @today
  }
}

pub fn App.open(edit self, date: Date) {
  @page = date
  @editor = Editor.with_text(@diary.text_on(date), [])
}

pub fn App.turn_page(edit self, days: Int) {
  date = @page.plus_days(days) else return
  if days < 0 or not date.is_after(@last_page()) { @open(date) }
}

pub fn App.ask_for_date(edit self) { (@dialog, @typed_date, @date_problem) = (:go_to, "", "") }

// If nothing was typed, this goes to today.
pub fn App.go_to_typed_date(edit self) {
  typed: Date? = if @typed_date.is_blank() { @today } else { Date.parse(@typed_date.trim()) }
  match typed {
    none => @date_problem = "Write a date like {@today}."
    some(date) if date.is_after(@last_page()) => @date_problem = "That day hasn't come yet."
    some(date) => {
      @dialog = none
      @open(date)
    }
  }
}

// Gives a key or a paste to the editor, whose rows are `columns` wide. Returns false if the editor
// has no use for it.
pub fn App.type_in(edit self, event: tui.Event, columns: Size) -> Bool {
  before = @editor.text()
  match event {
    :key(:up, :plain) => _ = @editor.move_by_row(false, columns)
    :key(:down, :plain) => _ = @editor.move_by_row(true, columns)
    :key(:enter, :plain) => _ = @editor.handle_event(:key(:char('j'), :ctrl))
    else => if not @editor.handle_event(event) { return false }
  }

  after = @editor.text()
  if after != before {
    _ = @unsaved.get_or_insert(@page, before)
    @diary.write(@page, after)
  }

  true
}

// Opens the page's month. After following a link, that leads back to where the link was.
pub fn App.show_tallies(edit self) {
  @screen = :tallies
  if @tallies.month != @page.year_month() { @tallies = TallyPlace { month: @page.year_month() } }
}

pub fn App.turn_month(edit self, months: Int) {
  month = @tallies.month.plus_months(months) else return
  if months < 0 or not month.first_day().is_after(@last_page()) { @tallies = TallyPlace { month } }
}

pub fn App.select_line(edit self, line: Size) {
  if line != @tallies.line { @tallies = TallyPlace { month: @tallies.month, line } }
}

// Opens the year of the page or the tallies, whichever is showing. After following a link, that
// leads back to where the link was.
pub fn App.show_record(edit self) {
  @go_to_year(if @screen is :tallies { @tallies.month.year } else { @page.year })
  (@before_record, @screen) = (@screen, :record)
}

pub fn App.turn_year(edit self, years: Int) {
  // Another window may have erased the year that was chosen, so this starts from the one shown.
  shown = record.nearest_year(@diary, @record.year) else return
  @go_to_year(shown + years)
}

fn App.go_to_year(edit self, wanted: Int) {
  year = record.nearest_year(@diary, wanted) else return
  if year != @record.year { @record = RecordPlace { year } }
}

pub fn App.select_record_line(edit self, line: Size) {
  if line != @record.line { @record = RecordPlace { year: @record.year, line } }
}

// Opens the entry that a figure came from, with the cursor at the phrase.
pub fn App.follow(edit self, source: Source) {
  @screen = :page
  @open(source.day.entry.date)
  @editor.set_cursor(source.mention.phrase.start)
}

pub fn App.changes(self) -> List<Change> {
  @unsaved.map((date, before) => Change { date, before, after: @diary.text_on(date) })
}

// Catches up with the file, which may have gained what was written in another window.
pub fn App.mark_saved(edit self, saved: Saved) {
  @unsaved.clear()
  @warning = if saved.clashes.first() is some(date) {
    "{calendar.long_date(date)} was also changed elsewhere. It has both versions."
  } else {
    ""
  }

  if saved.entries == @diary.entries() { return }
  shown = @diary.text_on(@page)
  @diary = Diary.of(saved.entries)
  text = @diary.text_on(@page)
  if text == shown { return }

  // The keeper may be in the middle of a sentence, which mustn't go on after the other version.
  typed = copy @editor.before_cursor
  @open(@page)
  if saved.clashes.has(@page) and text.starts_with(typed) { @editor.set_cursor(typed.size) }
}
