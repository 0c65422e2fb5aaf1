// Why a call was refused.
pub type Problem =
  | duplicate_template(Text)
  | unknown_template(Text)
  | dependency_cycle(List<Text>)
  | damaged_task(Size)
  | unknown_task(Size)
  | undated_report(Size)
  | future_report(Size)
  | unexpected_report(Size)
  | missing_start
  | past_end_of_calendar
  | duplicate_calendar(Text)
  | closed_all_week(Text)
  | unknown_calendar(Text)

pub Problem is Shown {
  fn text(self) -> Text {
    match self {
      :duplicate_template(id) => "two templates have the id \"{id}\""
      :unknown_template(id) => "a template needs \"{id}\", but none has that id"
      :dependency_cycle(ids) => "these templates wait for each other: {ids.join(", ")}"
      :damaged_task(position) => "the task at position {position} has a wrong id or a broken link"
      :unknown_task(id) => "a report is about task {id}, which doesn't exist"
      :undated_report(id) => "a report on task {id} has no date"
      :future_report(id) => "a report on task {id} is dated after today"
      :unexpected_report(id) => "a report on task {id} answers an instruction that wasn't given"
      :missing_start => "the hire has no start date"
      :past_end_of_calendar => "the work would run past the year 9999"
      :duplicate_calendar(name) => "two calendars have the name \"{name}\""
      :closed_all_week(name) => "the calendar \"{name}\" is closed all week"
      :unknown_calendar(name) => "the calendar \"{name}\" is needed, but wasn't given"
    }
  }
}

export fn Problem.message(self) -> Text { @text() }
