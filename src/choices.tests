// So that rules.tests can try the rules on changes that no route makes.
pub fn record(edit choices: Choices, writer: Str, post: Str, number: Size, notice: Notice) {
  choices.record(writer, Chosen { post, number, notice })
}
