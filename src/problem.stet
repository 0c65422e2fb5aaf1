// Why a call was refused.
pub type Problem = duplicate_template(Text) | unknown_template(Text) | dependency_cycle(List<Text>)

pub Problem is Shown {
  fn text(self) -> Text {
    match self {
      :duplicate_template(id) => "two templates have the id \"{id}\""
      :unknown_template(id) => "a template needs \"{id}\", but none has that id"
      :dependency_cycle(ids) => "these templates wait for each other: {ids.join(", ")}"
    }
  }
}
